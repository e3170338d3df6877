import ./samples

fn status_of(written: Str, origin: Origin = :direct, is_count: Bool = true) -> Status {
  Answer.at(Crossing {
    source: Source { file: "lincoln.fods", sheet: "Count", row: 0, column: 0 },
    cell: samples.sheet("Count", written).cells.first(),
    origin,
    is_match_sure: true,
    is_count,
  }).status
}

test "a count is a number, even one that was typed as text" {
  expect status_of(each("0", "2.5", "'12")) == :collected
  expect status_of(each("-", "n/a", "about 20", "3 boxes", "'1,200", "@3/4")) == :unclear
}

test "a column of words takes any that say something" {
  expect status_of(each("Good", "OK", "@3/4"), is_count: false) == :collected
  expect status_of(each("-", "?", "N/A", "tbd"), is_count: false) == :unclear
}

test "an empty cell, an empty result and an error have no value" {
  expect status_of(each("", "=[.B1]")) == :blank
  expect status_of("#REF! =[.B1]") == :error
}

test "a zero that comes from elsewhere may really be a blank" {
  expect status_of("0 =[$Rooms.B1]", :elsewhere) == :from_blank
  expect status_of("4 =[$Rooms.B1]", :elsewhere) == :calculated
}
