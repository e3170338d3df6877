import ./returns { Return }
import ./samples { sheet }

test "a field is a count in one table, and not in another that has the same heading" {
  form =
    Form.of([sheet("Office", "Item | Kept\nPens\nGlue"), sheet("Art", "Item | Kept\nClay\nPaint")])
  oak = Return.of(form, "oak.fods", [sheet("Office", "Item | Kept\nPens | 1\nGlue | 2")])
  elm = Return.of(form, "elm.fods", [
    sheet("Office", "Item | Kept\nPens | lots"),
    sheet("Art", "Item | Kept\nClay | upstairs"),
  ])

  counts = Counts.of(form, [Review.of(form, oak), Review.of(form, elm)])
  expect elm.entries.map(entry => counts.settle(entry).answer.status)
    == [:unclear, :missing, :collected, :missing]
}
