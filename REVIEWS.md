# Reviews

## 2027-01-07, at 6ed1642

**Tried,** on the built program: about 70 hand-made blanks and returns, with subtotals, formulas, notes
that resemble items, odd file names, and files that are cut short, linked or given twice. Then 2,000
districts of jumbled sheets, most with two rounds of replies. None panicked, every total agreed with
combined.csv, and giving replies.csv back changed no total or letter. A return with 20,000 extra rows
took under 4 s. All the files were written by a script, so none by a spreadsheet program.

Below, `/` separates rows and `|` cells, starting from A1. A blank is the return without its answers.

### Bugs, worst first

**1. An item vanishes if a formula in its row of the blank uses two cells of its own column.**
- Input: `No. | Item | On hand`, then Pencils, Pens, Glue and Tape, numbered by `=ROWS(A$2:A2)` filled
  down. The school fills in 7, 10, 13 and 16.
- Right: four counts. None of these rows is a total, and rule 6 has every answer collected or asked about.
- Got: only Pencils, with "1 of 1 collected, 0 questions". The other counts are in no table, and not even
  at the letter's foot. The only sign is "asks about 1 item". `=MAX(A$1:A1)+1` does the same.
- It can also be a single item, which is easier to miss. Take `Item | On hand | To order | Notes`, with
  Pencils, Pens, Glue, Tape and Rulers, and Budget 500, Spent 100 and Left `=G3-G4` off in F3:G5. Tape
  is lost, and never mentioned. (The school is also asked about those three numbers of ours.)

**2. A typed subtotal is counted as an item if one of its two parts is 0, or a number is stored as text.**
- Input: `Item | On hand / Copy paper | 0 / Art paper | 12 / Paper | 12 / Glue | 3`, with "Paper" in
  bold in the return. Or 5, 7 and 12, with the 5, or all of them, stored as text.
- Right: Paper is withheld and asked about, as it is with the numbers 5, 7 and 12. It equals the sum, is
  bold and is named after both (rule 2, and "Subtotals" in NOTES.md). Digits stored as text are counts.
- Got: Paper is collected as 12 with no question, so totals.csv has the same paper twice.

**3. An array formula turns a blank into 0.**
- Input: `Item | On hand | Shelf / Pencils | 4 | 4 / Pens | 0 | / Glue | 7 | 7 / Tape | 2 | 2`, where the
  school added Shelf, and B2:B5 is the one array formula `{=C2:C5}`. That's stored as a formula in B2,
  with `table:number-matrix-rows-spanned="4"` and `table:number-matrix-columns-spanned="1"`.
- Right: Pens has no value and is asked about, as with `=C3` in B3 (rule 3).
- Got: Pens is collected as 0 and counts in the total. Only Pencils and the new column are asked about.
  The same happens when the array draws on another sheet.

**4. A column that's split by room numbers is collected as its first room.**
- Input: the school turns `Item | On hand` into
  `Item | On hand / Room | 101 | 102 / Pencils | 7 | 1 / Pens | 10 | 2 / Glue | 13 | 5 / Tape | 16 | 9`.
- Right: a tie, and nothing collected (rule 4). That's what happens with `Room | Art | Gym`, or with 101
  and 102 stored as text.
- Got: "4 of 4 collected", and room 101's counts go into the totals as the school's. The letter only
  asks about the row "Room" and an unlabelled column, as additions.

**5. One note that names another item loses the whole return.**
- Input: `Item | On hand | Notes / Pencils | 4 / Pens | 0 | pencils / Glue | 2 / Tape | 9`. Or the same
  word in a required field, such as "Substitute".
- Right: four counts and no questions (rule 8), as when the note is "Pencils". There's no second list.
- Got: "0 of 4 collected", and the school is told that we couldn't line up its sheet. "Pencil" does it too.

**6. One answer that starts with a digit makes a field of words a count, and true replies are refused.**
- Input: `Item | On hand | Location`, with the locations "Art room", "2nd floor closet", "Office" and "Office".
- Right: all four are collected. None is a number, and the school did just what was asked (rule 8).
- Got: all four are "not a plain count". The reply "Art room" then stops the whole run with exit code 2
  and "a count has to be digits", so the question can't be settled.

**7. "N" isn't collected in a yes-or-no field.**
- Input: `Item | On hand | Reorder? (Y/N)`, answered Y, N, N and Y.
- Right: all four are collected, with no question (rule 8). It isn't a count.
- Got: each Y is collected, and each N is "not a plain count" and asked about. So `value` has only the Ys.

### For the owner to decide

Each of these follows a rule or a gap that's written down. Each was tried, and could hurt.

- **Dashes can remove a field from totals.csv, without a word.** With To order as 12, -, - and 30, it has
  no rows there. It still has none after both dashes are replied as 0, when every value is a number and
  no question is left. NOTES.md's open question only names a field that was left blank.
- **A reply to a tie never goes out of date while the tie lasts.** "On hand (office)" 5 and "On hand
  (annex)" 6 were replied as 11. A new file with 50 and 60 still gives 11, with "0 out of date" and no
  question. That's as ordered ("No cell counts as an empty one"), but hardly what rule 12 means.
- **Last year's sheet can supply this year's counts.** If the school keeps a sheet "2025", an item that it
  has deleted or renamed on "Supplies" is collected from there. If it renames "On hand" to "Count" on
  "Supplies", all of them are. The letter asks about other things, but not about those values.
- **A file that's saved twice is added twice.** "Oak.fods" and an identical "Oak (1).fods" are two
  schools, with no warning.
- **A subtotal column can be collected, even as a formula.** With our fields Copy paper and Paper, a school
  adds Art paper and makes Paper the SUM of the two. It's collected, and only Art paper is asked about.
  A typed sum is collected even when both parts are our fields.
- **A second table in the blank can be misread, with no question.** With `Item | On hand` beside
  `Furniture | Count`, 30 desks became "Pencils, Count". With `Furniture | Broken` directly below, 2 broken
  desks became "Desks, On hand".
- **A title can be taken for the blank's headings.** `Supply count | Fall | Due Friday` over
  `Supply | On hand` collects the counts as "Fall".
- **Two lines at the blank's foot become items.** After an empty row, "Please return by Friday." and
  "Thank you!" are asked of every school, and have totals. The reverse also happens: an item that's bold
  when the others aren't isn't collected, and each school is asked about it as an addition.
- **README.md's three misread returns all reach the totals,** with a question only about a row or a column:
  prices under a plain "Art | Price | Shelf", the counts of a list at the side, and 240 "each" for our
  "box" when three of four units are changed under "UOM".
- **Word order is ignored,** so 40 "Boxes of pencils" are collected as our "Pencil boxes", with no question.
