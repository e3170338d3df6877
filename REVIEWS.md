# Reviews

Bugs 1, 2, 5, 8, 10 and 11 have been mended, and so has the first blank in 16. The rest are open.

## 2027-01-07, at 6ed1642

**Tried,** on the built program: about 70 hand-made blanks and returns, with subtotals, formulas, notes
that resemble items, odd file names, and files that are cut short, linked or given twice. Then 2,000
districts of jumbled sheets, most with two rounds of replies. None panicked, every total agreed with
combined.csv, and giving replies.csv back changed no total or letter. A return with 20,000 extra rows
took under 4 s. All the files were written by a script, so none by a spreadsheet program.

Below, `/` separates rows and `|` cells, starting from A1. A blank is the return without its answers.

### Bugs, worst first

**1. An item vanishes if a formula in its row of the blank uses two cells of its own column.**
- Input: `No. | Item | On hand`, then Pencils, Pens, Glue and Tape, numbered by `=ROWS(A$2:A2)` filled
  down. The school fills in 7, 10, 13 and 16.
- Right: four counts. None of these rows is a total, and rule 6 has every answer collected or asked about.
- Got: only Pencils, with "1 of 1 collected, 0 questions". The other counts are in no table, and not even
  at the letter's foot. The only sign is "asks about 1 item". `=MAX(A$1:A1)+1` does the same.
- It can also be a single item, which is easier to miss. Take `Item | On hand | To order | Notes`, with
  Pencils, Pens, Glue, Tape and Rulers, and Budget 500, Spent 100 and Left `=G3-G4` off in F3:G5. Tape
  is lost, and never mentioned. (The school is also asked about those three numbers of ours.)

**2. A typed subtotal is counted as an item if one of its two parts is 0, or a number is stored as text.**
- Input: `Item | On hand / Copy paper | 0 / Art paper | 12 / Paper | 12 / Glue | 3`, with "Paper" in
  bold in the return. Or 5, 7 and 12, with the 5, or all of them, stored as text.
- Right: Paper is withheld and asked about, as it is with the numbers 5, 7 and 12. It equals the sum, is
  bold and is named after both (rule 2, and "Subtotals" in NOTES.md). Digits stored as text are counts.
- Got: Paper is collected as 12 with no question, so totals.csv has the same paper twice.

**3. An array formula turns a blank into 0.**
- Input: `Item | On hand | Shelf / Pencils | 4 | 4 / Pens | 0 | / Glue | 7 | 7 / Tape | 2 | 2`, where the
  school added Shelf, and B2:B5 is the one array formula `{=C2:C5}`. That's stored as a formula in B2,
  with `table:number-matrix-rows-spanned="4"` and `table:number-matrix-columns-spanned="1"`.
- Right: Pens has no value and is asked about, as with `=C3` in B3 (rule 3).
- Got: Pens is collected as 0 and counts in the total. Only Pencils and the new column are asked about.
  The same happens when the array draws on another sheet.

**4. A column that's split by room numbers is collected as its first room.**
- Input: the school turns `Item | On hand` into
  `Item | On hand / Room | 101 | 102 / Pencils | 7 | 1 / Pens | 10 | 2 / Glue | 13 | 5 / Tape | 16 | 9`.
- Right: a tie, and nothing collected (rule 4). That's what happens with `Room | Art | Gym`, or with 101
  and 102 stored as text.
- Got: "4 of 4 collected", and room 101's counts go into the totals as the school's. The letter only
  asks about the row "Room" and an unlabelled column, as additions.

**5. One note that names another item loses the whole return.**
- Input: `Item | On hand | Notes / Pencils | 4 / Pens | 0 | pencils / Glue | 2 / Tape | 9`. Or the same
  word in a required field, such as "Substitute".
- Right: four counts and no questions (rule 8), as when the note is "Pencils". There's no second list.
- Got: "0 of 4 collected", and the school is told that we couldn't line up its sheet. "Pencil" does it too.

**6. One answer that starts with a digit makes a field of words a count, and true replies are refused.**
- Input: `Item | On hand | Location`, with the locations "Art room", "2nd floor closet", "Office" and "Office".
- Right: all four are collected. None is a number, and the school did just what was asked (rule 8).
- Got: all four are "not a plain count". The reply "Art room" then stops the whole run with exit code 2
  and "a count has to be digits", so the question can't be settled.

**7. "N" isn't collected in a yes-or-no field.**
- Input: `Item | On hand | Reorder? (Y/N)`, answered Y, N, N and Y.
- Right: all four are collected, with no question (rule 8). It isn't a count.
- Got: each Y is collected, and each N is "not a plain count" and asked about. So `value` has only the Ys.

### For the owner to decide

Each of these follows a rule or a gap that's written down. Each was tried, and could hurt.

- **Dashes can remove a field from totals.csv, without a word.** With To order as 12, -, - and 30, it has
  no rows there. It still has none after both dashes are replied as 0, when every value is a number and
  no question is left. NOTES.md's open question only names a field that was left blank.
- **A reply to a tie never goes out of date while the tie lasts.** "On hand (office)" 5 and "On hand
  (annex)" 6 were replied as 11. A new file with 50 and 60 still gives 11, with "0 out of date" and no
  question. That's as ordered ("No cell counts as an empty one"), but hardly what rule 12 means.
- **Last year's sheet can supply this year's counts.** If the school keeps a sheet "2025", an item that it
  has deleted or renamed on "Supplies" is collected from there. If it renames "On hand" to "Count" on
  "Supplies", all of them are. The letter asks about other things, but not about those values.
- **A file that's saved twice is added twice.** "Oak.fods" and an identical "Oak (1).fods" are two
  schools, with no warning.
- **A subtotal column can be collected, even as a formula.** With our fields Copy paper and Paper, a school
  adds Art paper and makes Paper the SUM of the two. It's collected, and only Art paper is asked about.
  A typed sum is collected even when both parts are our fields.
- **A second table in the blank can be misread, with no question.** With `Item | On hand` beside
  `Furniture | Count`, 30 desks became "Pencils, Count". With `Furniture | Broken` directly below, 2 broken
  desks became "Desks, On hand".
- **A title can be taken for the blank's headings.** `Supply count | Fall | Due Friday` over
  `Supply | On hand` collects the counts as "Fall".
- **Two lines at the blank's foot become items.** After an empty row, "Please return by Friday." and
  "Thank you!" are asked of every school, and have totals. The reverse also happens: an item that's bold
  when the others aren't isn't collected, and each school is asked about it as an addition.
- **README.md's three misread returns all reach the totals,** with a question only about a row or a column:
  prices under a plain "Art | Price | Shelf", the counts of a list at the side, and 240 "each" for our
  "box" when three of four units are changed under "UOM".
- **Word order is ignored,** so 40 "Boxes of pencils" are collected as our "Pencil boxes", with no question.

## 2027-01-07, a second review, at 520f459

**Tried,** on the built program: about 70 cases where the review above didn't look. They were blanks with
extra sheets, units, prompts and spare rows, items that are split over rows, replies followed by a new
file, and damaged replies files. Then 3,000 returns with `yes` and `no` aimed at arbitrary cells. None of
those panicked or cited a wrong cell, and giving replies.csv back changed nothing. A blank of 3,000 items,
one of 30 tables, a 10,000-row catalog and a return of 100 sheets each took 4 s or less. Again, no file
was saved by a spreadsheet program.

The notation is as above, and the numbers carry on, since bugs 1 to 7 haven't been mended.

### Bugs, worst first

**8. The blank's own example is collected as a school's count.**
- Input: the blank has a sheet "Example" with `Item | On hand / Pencils | 99`, and then "Supplies", with
  Pencils, Pens, Glue and Tape. Three schools leave "Example" alone. Oak fills in all four, with 7
  pencils. Elm does too, but writes "No. 2 pencils". Ash deletes the row for Pencils.
- Right: Oak has no questions (rule 8), Elm's 7 is an uncertain match, and Ash is asked for Pencils. The
  99 is ours, and "a sheet with nothing to fill in is passed over" (NOTES.md).
- Got: 99 is collected for Elm and for Ash, which has "4 of 4 collected, 0 questions". Oak's 7 is tied
  with the example. If the blank has a filled sheet "Last year", or a guide headed `Item | Minimum on hand`,
  a faultless return gets "0 of 4 collected".

**9. A changed unit is collected if our column of units has no heading, and is right of the names.**
- Input: the blank is `Item | On hand / Pencils | | boxes / Pens | | boxes / Glue | | each`. A school
  writes `Pencils | 240 | each`.
- Right: 240 is unconfirmed and the change is asked about, as it is when C1 says "Unit". That goes for
  anything "that the district printed beside an item" ("Labels" in NOTES.md).
- Got: "3 of 3 collected, 0 questions", and 240 goes into the total of boxes. A unit that's nowhere in
  the blank is collected too, and the column is asked about as an addition.

**10. A typed subtotal is counted as an item if the rows on its other side happen to add up to it too.**
- Input: `Item | On hand / Pencils | 5 / Pens | 7 / Paper | 12 / Copy paper | 4 / Art paper | 8`.
- Right: Paper is withheld and asked about, as it is with 6 pens. It equals the sum of the two below,
  and is named after both (rule 2, and "Subtotals" in NOTES.md).
- Got: "5 of 5 collected, 0 questions", so totals.csv has the same paper twice. Unlike bug 2, this needs
  no zero and no text.

**11. An item that's split over two rows, with its name typed once, is collected as its first part.**
- Input: the school turns `Item | On hand` into
  `Item | Room | On hand / Pencils | Art | 7 / | Gym | 50 / Pens | Art | 10 / Glue | Art | 13 / Tape | Art | 16`.
- Right: a tie for Pencils (rule 4), as when its name is merged over both rows, or when "On hand" is split
  into "New" and "Used" without merging.
- Got: "4 of 4 collected", and the total has 7 of the school's 57 pencils. The letter asks about the
  second row as an addition with "no label", and doesn't name Pencils. The same happens in a transposed
  return, with "Pencils" over "New" and "Used".

**12. A changed unit is collected if the blank has its supplies across the top.**
- Input: the blank is `Item | Pencils | Pens | Glue / Unit | box | pack | each / On hand / To order`. A
  school changes B2 to "each", and has 240 pencils on hand.
- Right: the counts of pencils are unconfirmed until the school replies, as with supplies down the side.
- Got: the letter asks "Do the counts beside them still go by ours?", but all 6 are collected, and 240 is
  already in the total.

**13. A row of units under the blank's headings is taken for the headings.**
- Input: the blank is `Item | On hand | To order / | boxes | cases / Pencils / Pens / Glue`.
- Right: the fields are On hand and To order, or the blank is refused. README.md says that a key is only
  mistaken for headings that say "Item" if it has more cells than they do, and this has fewer.
- Got: the fields in every table are "boxes" and "cases", and our headings are never looked at. So a school
  that changes "On hand" to "Broken" has those collected, with no question. With "boxes" under both, the
  blank is refused for having a label twice.

**14. One of our items, typed beside a prompt, loses the whole return.**
- Input: `Most needed: | Pens / / No. | Item | On hand / 1 | Pencils | 7 / 2 | Pens | 10 / 3 | Glue | 13`,
  where the blank has the prompt. A column of categories in place of "No." does the same.
- Right: three counts and no questions, as with "Easels" there. What's beside a prompt "raises no question
  and changes no answer" (NOTES.md, and rule 8).
- Got: "0 of 3 collected", and the school is told that we couldn't line up its sheet. With the prompt below
  the table, Pens is a tie.

**15. A link to another file turns every answer into a tie.**
- Input: a school fills in the table, and adds a column "Last year" that refers to last year's file. The
  linked cells are cached in the file as a table named `'file:///2026/Oak.fods'#Supplies`, with a
  `table:table-source`. Here it held `Item | On hand` and our four items. This XML was written by hand,
  from memory of how LibreOffice saves a link, so confirm it with a real file.
- Right: four counts, and a question about the new column. The cache isn't one of the school's sheets.
- Got: "0 of 4 collected". The school is asked to choose between its cell and one in the cache.

**16. Three more blanks get every school a question, however well it's filled in** (rule 8).
- A cost formula that's filled down into spare rows:
  `Item | Price | To order | Cost / Pencils | 2 | | =B2*C2 / … / | | | =B5*C5`. The school is told that
  "no label: 0 in D5" isn't on our sheet. It's ours, so there should be no question.
- Bug 9's blank, with "On hand" merged over the count and its unit. A faultless return gets "0 of 3
  collected", and is asked to choose between its counts and our units.
- A bold section "Pencils" over the items Pencils, Colored pencils and Erasers. The count of Pencils is
  tied with our own title, and isn't collected.

**17. "Sharpie" isn't matched to "Sharpies".**
- Input: a school writes "Sharpie" for our "Sharpies", and moves the row.
- Right: it's collected, since labels that differ only in plurals are a sure match (NOTES.md).
- Got: "not found", and an addition. In its old place it's an uncertain match, as "Craft knife" is for
  "Craft knives" anywhere.

### For the owner to decide

Each of these follows a written rule, or falls between them. Each was tried, and could hurt.

- **A replied 0 can hide new counts.** Pens was blank, or not found, and was replied as 0. The school's new
  file has "Red pens" 40 and "Blue pens" 50. The value stays 0, with no question and "0 out of date".
- **A replied count outlives its unit.** Pencils had 5 "case", which was replied as 60. The new file says
  5 "box", and still gives 60.
- **A number that's typed over one of the blank's formulas goes nowhere.** To order is `=B2-C2`, and a
  school types 500 in its place. That's in no table, and not in the letter.
- **Supplies that are listed under "Other items:" aren't asked about,** if each is in one cell, as
  "2 easels" is. They're at the letter's foot, below "There are none. Thank you!"
- **A school's warnings are never shown.** "All counts are in cases of 12" and `Easels | 4` above the
  headings, and the comment "not counted yet" on a count, appear nowhere. Numbers that are displayed as
  "3 cases" and "$12.00" are collected as 3 and 12, with no question.
- **The wrong column can be taken for the names.** With
  `Category | Supply | On hand / Writing | Pencils / | Pens / Art | Glue / Office | Tape`, the pencils are
  totalled as "Writing", and Pens isn't an item. Batteries AA, AAA, C and 9V, even under "Item", are named
  after their units, or refused if two share one.
- **A sheet of choices for drop-down lists becomes a table** if one list is shorter. With
  `Units | Conditions / box | new / each | used / ream / case / pack`, schools are asked for `all of "used"`.
- **Renumbering holds back counts.** If the blank's rows are numbered by hand, and a school inserts one and
  renumbers the rest, every count below is unconfirmed, and needs a reply of its own.
- **A `yes` can be "used" and do nothing.** A school moved Glitter from "Art" to "Supplies". Confirming that
  cell as Art's Glitter gives "1 used", but it's still not found, and both questions stay.
