// Names each school after its file.
import unicode

// Files that have the same name, as when nobody renamed the attachment, take their folder's too.
pub fn names(paths: [Text]) -> List<Text> {
  stems = paths.map(path => stem(path))
  List.filled_by(paths.size, index => {
    is_shared = stems.count(each => is_same(each, stems[index])) > 1
    if is_shared and folder(paths[index]) is some(name) {
      "{name}-{stems[index]}"
    } else {
      stems[index]
    }
  })
}

// Returns the positions of two names that some disks would take for one.
pub fn clash(names: [Text]) -> (Size, Size)? {
  for later, name in names {
    if names[..later].find_where(each => is_same(each, name)) is some(earlier) {
      return (earlier, later)
    }
  }

  none
}

fn is_same(a: Str, b: Str) -> Bool { unicode.name_key(a) == unicode.name_key(b) }

fn stem(path: Str) -> Text {
  name = path.cut_last('/').1 else path
  (before, extension) = name.cut_last('.')
  if extension is none or before.is_empty() { name } else { before }
}

fn folder(path: Str) -> Text? {
  parts = path.split('/').filter(part => part is not "" | "." | "..")
  parts.get(parts.size - 2).map(part => "{part}")
}

expect names(["in/Lincoln.fods", "St. Mary.fods", "oak"]) == ["Lincoln", "St. Mary", "oak"]
expect names(["in/oak/count.fods", "in/elm/Count.fods"]) == ["oak-count", "elm-Count"]
expect clash(names(["in/oak.fods", "elm.fods", "./in/oak.fods"])) == (0, 2)
expect clash(["oak", "elm"]) is none

type Part = oak | elm | count

test "a school's name doesn't depend on the order of the files" (drawn: List<(Part, Part)>) {
  paths = drawn.map(((parent, name)) => "{parent.name}/{name.name}.fods")
  expect names(paths.reversed()) == names(paths).reversed()
  expect (clash(names(paths.reversed())) is none) == (clash(names(paths)) is none)
}
