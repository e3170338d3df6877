import ./areas
import ./grid { Grid }
import ./lines
import ./samples

fn aligned(wanted: Str, picture: Str) -> Alignment {
  found = lines.within(Grid.of(samples.sheet("Count", picture)), areas.whole_sheet, 0)
  printed = Printed.of(samples.one_sheet("Count", "Paper goods"), [])
  align(wanted.split(',').map(text => Label(text)), found, printed, [])
}

test "lines are found in any order, around insertions" {
  expect aligned("Pens,Glue", "glue | 1\nRed pens | 2\nPENS | 9")
    == Alignment { matches: [:sure(2), :sure(0)], leftovers: [(1, :other)] }
}

test "a label that's only alike is doubtful" {
  expect aligned("Pens,Scissors", "Scisors | 1\nPens (boxes) | 2").matches
    == [:doubtful(1), :doubtful(0)]
}

test "equally good lines are tied" {
  expect aligned("Pens", each("Pens | 1\npens | 2", "Red pens | 1\nBlue pens | 2"))
    == Alignment { matches: [:tied([0, 1])], leftovers: [] }
  expect aligned("Red pens,Blue pens", "Pens | 1").matches == [:tied([0]), :tied([0])]
}

test "a new name is guessed from its place, if nothing else could be meant" {
  expect aligned("Pens,Tissues,Glue", "Pens | 1\nKleenex | 7\nTotal | 8\nGlue | 3").matches
    == [:sure(0), :doubtful(1), :sure(3)]
  expect aligned("Pens,Tissues", "Pens | 1\nKleenex | 7\nClay | 2").matches == [:sure(0), :missing]
  expect aligned("Pens,Tissues", "Kleenex | 7\nPens | 1").matches == [:sure(1), :missing]
}

test "a subtotal or a title never stands in for a missing item" {
  above = "Pens | 2\nGlue | 3"
  for (line, expected) in [
    ("Paper subtotal | 9", Role.total),
    ("All paper | 5 =SUM([.B1:.B2])", :total),
    ("All paper | 5", :possible_total),
    ("Paper goods | 9", :printed),
  ] {
    expect aligned("Pens,Glue,Paper", "{above}\n{line}")
      == Alignment { matches: [:sure(0), :sure(1), :missing], leftovers: [(2, expected)] }
  }
}

test "an item that happens to equal a sum, or to mention a total, is still found" {
  expect aligned("Tape,Total students", "Pens | 2\nGlue | 3\nTape | 5\nTotal students | 90").matches
    == [:sure(2), :sure(3)]
}
