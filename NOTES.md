# Notes

## Open questions about the spec
- **Does an uncertain match belong in the combined table?** The spec only says that it produces a
  question. Here its value goes in a column of its own, `unconfirmed value`, so that adding up
  `value` never includes a guess.
- **Does an item that a school added belong there?** Here it doesn't. It's quoted, with its cells,
  in that school's questions, since it may be a subtotal or a part of another item.

## Rules that must always hold
1. Every collected value names the file, sheet and cell it came from, and is what that cell holds.
2. A school's subtotal is never counted as another item.
3. Blank never becomes zero.
4. Two equally plausible columns, or rows, produce a question for the school. Neither is collected.
5. No row or column of a school's is counted for two of the district's.
6. Every answer that the blank asks for is either collected or asked about.
7. No spreadsheet, and no earlier result, is ever overwritten.
