# Notes

README.md explains the words that are used here.

## Open questions about the spec
None.

## Rules that must always hold
"Known limits" in README.md says where the program still breaks one of these.

1. Every value, replied or not, names the file, sheet and cell it came from, and is what that cell holds.
   The replies file has no sheet.
2. A school's subtotal is never counted as another item.
3. Blank never becomes zero.
4. Two equally plausible columns, or rows, produce a question for the school. Neither is collected, and
   only the school's replies can settle it. The choices that a question offers can always be told apart.
5. No row or column of a school's is counted for two of the district's.
6. Every answer that the blank asks for is collected, replied or asked about.
7. No spreadsheet, and no earlier result, is ever overwritten.
8. A school that fills in just what was asked for, with plain counts and including our prompts, gets
   no questions. Where a row looks like a subtotal by the rules below, rule 2 comes first, as when
   "Paper" happens to equal "Copy paper" plus "Art paper" just above it.
9. The order in which the files are named changes no school's answers or questions.
10. Nothing is collected from under a recognized row of headings that isn't surely ours. This goes
    column by column: under "Prices | Each | To order", the second is ours and the first isn't.
    A heading that got `yes` is ours.
11. A reply is used only for its own school, and only while that school's file still says what was
    replied to.
12. Giving back a replies.csv untouched, with the same files, changes no value or question.
13. The totals agree with the same run's combined.csv, and never include an unconfirmed value.
14. No value comes from a school's copy of a sheet that we printed with nothing to fill in, even after
    a `yes`.
15. A note that names one of our items changes no count.

## Other rules

### The blank
- A sheet with nothing to fill in is passed over. A table's headings may be repeated above each section.
- A row isn't an item if it's a total, ends in a colon, stands alone between empty rows, or is bold
  or merged across when most aren't.
- The names are in the first column that has nearly as many different names as any, or in such a
  column that's headed "Item".
- Only empty cells are asked for. None is asked for under a filled, merged cell, or in a column
  that's mostly filled in already, where a merged cell counts once.
- A column to the left of the names that has words beside any item holds the district's categories,
  and nothing in it is asked for. An item's category is the nearest one at or above it. A column
  there with no words, but only numbers or nothing, is like any other.
- A field is optional, and so may be left blank or removed, if its heading has "note", "comment", "remark"
  or "optional". But "note" doesn't make it so if the heading also has sticky, post-it, adhesive, card,
  pad, book or paper, singular or plural. So "Sticky notes" has to be counted, and "Delivery notes" doesn't.

### Blanks that are refused
- A blank that has the same item or heading twice in one table is refused. The office can rename one
  in its own copy.
- So is one with any of these shapes, and the message names the sheet and both rows:
  - **Headings that differ between sections,** but share a heading or say "Item".
  - **A second table below.** A row is bold or follows an empty row, and has different words over two
    empty cells of the item under it, or over the only cell that the item has to have filled in.
  - **A second table above,** or off to one side below. A row has different words over two empty cells
    of each of the next two rows, whose names don't end in a colon or a full stop.
  - **Headings in two rows.** One heading stands over two or more in the next row, while another that
    adjoins the table has none under it. If the lower row has all the headings, the upper is only a title.
- Titles, prompts, keys and section names are accepted, unless they have one of those very shapes. So
  "Glue | not stocked" is refused after an empty row, in a table with one column to fill in, and so is a
  title of three cells with two bare lines under it. Taking out the empty row mends the first, and ending
  the lines with a colon or a full stop mends the second.

### Labels
- A match is sure if the labels differ only in case, accents, spacing, punctuation, plurals, word
  order, "of", "the" and "and", or the abbreviations qty, amt and pkg. The word lists are English.
- It's uncertain for a typo, a shortened word, added or shared words, a common synonym such as
  "In stock", or an unknown label that stands just where a missing one stood.
- Labels with different numbers are never alike. A better match wins: beside "Pens", "Red pens" is an
  addition.

### Units and categories
- If a school changes something that the district printed beside an item, such as its unit or its
  category, that item's answers are uncertain. Repeating a category, or deleting the column, changes
  nothing. The column is still compared if its heading is reworded or repeated.
- A school's cell is beside each item that it's merged down over, and doesn't carry down to any others.
- If no heading is like one that we printed, a column under an unknown heading, wherever it stands, is
  taken for ours when it says what we printed beside at least half of the items that were found under
  that row of headings. The school is asked about the heading, and the column is compared. Two such
  columns are a tie, and both are compared. One whose heading was deleted is compared too.
- A column with only numbers beside our items is never compared with our words, unless its heading is
  surely ours. So "Unit price" doesn't hide a "UOM", which is compared and asked about as an addition.
- A column of categories with no heading is called by its letter in the blank, as in "column A". In
  a school's copy, it's the column without a heading, left of the names, that has any of its words.

### Sheets with nothing to fill in
- A school's copy of one, such as our example, is known by its name or by being unchanged. It has our
  sheet's name if the two are a sure match, as labels are. A name that's also surely a table's has to be
  exact.
- The school is asked about a copy that it changed, by adding, clearing, moving or retyping any cell, or
  by rewriting a formula. These aren't changes: formatting, a prompt's response, a formula's new result,
  and its references, which follow the cells that a school moves.
- A sheet with a table's name that happens to equal one of ours is the school's own (rule 8), so long as
  its copy of ours is in the file too. Otherwise it's taken for that copy, renamed.

### A school's tables
- A sheet is known by its items. Between tables with much the same items its name decides, unless it
  merely shares a word. A sheet with one table's name and any of its items isn't another's copy.
- A table may be split over several sheets, or under repeated headings. An item that's found twice
  is a tie, even if one copy is empty.
- A row with no name and a number in a required field, even one stored as text, is read as if the name
  above were merged over it. So an item that's counted room by room is a tie, and so is one above an
  addition whose name was forgotten. The row has to be directly under a name that's surely ours or like
  one of ours, or under another such row. This doesn't apply if it begins with a prompt, if its numbers
  are those that we printed under the same fields in a nameless row of that table, or if it's a subtotal.
  For that, it's enough to equal the sum of two or more neighbors that aren't 0, however they're stored.
- A row is a new row of headings if it repeats the heading over the names, or has two of our other
  headings. If it has only one, or they're reworded, it also has to stand over the next answers.
  One with no item or number under it is only a note.
- Unknown words, as in "Prices | Each | Case", are new headings if their row is bold or follows an
  empty row, isn't surely one of our items or a total, has words in every column of counts, and surely
  has one of our items somewhere below it. It's bold if its name is, or all those words are. A column
  of counts is a required field's, unless it has only words beside our items. For rule 8, this doesn't
  apply to a row that begins with one of our prompts, or has only what we printed within that table.
- Lists that stand side by side aren't read, unless they agree row for row, and the school is asked
  about that sheet. A second list is known by having our items, or the same heading as the first.
- For rule 15, a note is any words under the heading that best suits one of our fields, or under a school's
  own heading for notes. They're never a second list, unless their row has no name and a number follows
  them under no such heading. Nor are they taken for the names, if their heading is surely a field that we
  ask for, or is for notes, and is in a row with another of ours.
- Hidden rows, columns and sheets are read like any others.

### Prompts
- A prompt may be above or below the table, between its parts, to its right or on another sheet. "Total:"
  isn't one, and nor is a label directly above an item, which names a section unless its row has another
  prompt. It's known by its exact text.
- What's typed beside a prompt, as far as the next one, or after it in its own cell, raises no question
  and changes no answer. It's listed at the letter's foot. If the prompts were transposed along with
  the table, it's what's below them. Two of our headings beside a prompt are still a row of headings.
- A prompt with the word "other", "additional" or "else" invites more supplies, and raises no question while
  it's bare. What's beside it is treated like anything else that the school added there, and is an addition
  above the table. What's typed in its own cell, as in "Other items: glitter", is an addition anywhere
  around the table, even if it says "total", and has a label row in replies.csv. Among the names or
  headings, it can still be an uncertain match for one that's missing. On a sheet with no table, the
  school is asked about the sheet.

### Subtotals
- A row or column is a subtotal if its label has "total", "subtotal" or "sum", or its formula adds up
  others. It's listed at the letter's foot. If it only equals the sum of its neighbors, it's left out and
  asked about. Such a sum takes two stored numbers that aren't 0.
- A formula makes no row a total, in the blank or a return, if it numbers the rows or is outside the table.
  It numbers them if it adds up no cells, and uses ROW or ROWS, adds a whole number, or counts a range
  such as A$1:A4. In the blank, a column with no heading is outside. In a return, the table has the names,
  our fields, whatever is between them, and any headed columns that adjoin them.
- A row with an item's exact name is withheld if its formula takes in other items. One formula that adds up
  its column withholds the whole row, and one that only copies another item's cell withholds just itself.
- Such a row is also withheld if its required answers equal the sum of other items and it's either bold or
  named after them all, as "Paper" is under two kinds of paper. Here 0 and digits stored as text are numbers
  like any others, but a row whose counts are all 0 is collected. The rows above it and those below are each
  tried, with and without any rows of zeros.

### Values
- A number is copied as it's stored, not as it's displayed. A zero that's displayed as nothing is blank.
- In a count, words such as "a few", "-" or "3 boxes" are unconfirmed. A required field is a count
  for a school whose own column has any numbers. It's one for every school if more than half of all
  its values and unconfirmed values in the run are stored as numbers or typed as plain digits. So a
  school's words can be collected when it's run alone, and questioned when it's run with the others.
- A formula's saved result is collected if it uses only numbers that were typed for the same item.
  If it uses other cells, or adds up other fields where no total was asked for, it's unconfirmed. It
  has no value if it failed, refers to an empty cell of that item, even within a range, or draws 0
  from elsewhere.
- A cell that's merged over two answers gives a value to neither.
- In combined.csv, text that a spreadsheet would run as a formula gets a ' in front.

### Letters
- An addition is quoted with its cells. What the district printed outside its fields, such as a note or an
  unheaded column of item numbers, isn't one. A number or a formula counts as the district's only in the
  column where the blank has it.
- Rivals that share one merged label are each named by their own column or row in the school's file, as
  in "On hand" (column B). Any other rival is named by its label's cell. A column that shares its
  neighbor's heading without merging, and a nameless part of an item, are named by their first cell, both
  here and in replies.csv.
- If a missing item or field is in several of the blank's tables, the question names the table.
- Once one of a column's blanks is replied, the rest are listed one by one, and not as "all of" it.

### Replies
- In replies.csv, each school's label rows come first, then its change rows, then its answer rows. The
  replies that were used come before all the schools, in their old order. A row that has one isn't
  repeated, and a label or change row goes when its question does.
- Schools, tables, items and fields have to be spelled exactly, and so does what was found. The ' that
  keeps a text from running as a formula isn't part of it. Empty rows count in a row's number. A
  replied row with anything to the right of its reply is refused, since "1,200" could be split there.
- A `yes` has to name an item or a field, and a `yes` or `no` has to name a sheet and a cell. A row or
  column with no label can be named by the empty cell where its label would be. A change row takes only
  `yes`. An optional answer may be replied to, but not one that the blank calculates.
- Replies contradict each other if they say `yes` and `no` to the same thing, confirm one cell for two
  things, or give one answer two values. They have to have found the same text. A repeated reply is used
  twice, and the first is cited. An unsuitable reply is refused even if it's out of date.
- A `yes` on a name that's nothing like ours, such as "Kleenex", doesn't beat the nameless parts under it.
  They're then a tie, since the school hasn't been asked about them as that item.
- A label has lost to a `yes` if it would have been that item's or field's match, or a rival for it.
- A confirmed row whose own label says "total" is still withheld if it equals the sum of the items beside
  it (rule 2). If our words in a label would make its sheet look like two lists, the table is found
  by the school's words.
- A `yes` on a change row counts for its own item, and for any other that the same merged cell is beside
  and that has the same words of ours. A merged cell may be confirmed for each of its items. If the cell
  has come to be beside another item, the `yes` does nothing.
- For a reply, a field is a count if it's one for every school, or if any of the school's own columns for
  it has a number, even in a tie. Confirmed values have a say in which fields are counts, and replied
  answers have none.
- A question about a label or a change goes when an answer in its row or column has been replied, and no
  other there is an uncertain match or a tie. That includes an optional one, unless all its cells are
  empty. One about something missing, or an unreadable file, waits for the required answers.
- No reply ends the question about a sheet that couldn't be lined up, unless a `yes` lets it be read.

### The district's totals
- A total that no school has a value for is printed as "no total from 0 schools".
- A number that's stored with an exponent, as 1E+020 is, is added like any other. A total is in plain
  digits, with no separators or needless zeros and a 0 before a leading point, and is never "-0".
- A value whose exponent is beyond 9999, either way, could take gigabytes to write out. No spreadsheet
  program stores one. It counts, and doesn't stop the run, but follows the sum of the rest as it's stored,
  as in "35 + 1e99999".

### Files
- Schools whose files share a name are named after their folders too. If two still clash, or two paths
  lead to one file, nothing is written.
- The `--out` folder appears whole or not at all.
- A file that's missing, or that the disk won't read, stops the run, since that isn't the school's fault.
- A file that expands to over a million filled cells, or 100 million characters, counts as unreadable.
  So does one with two sheets of the same name, whose cells couldn't be cited.
