fn compare(a: Str, b: Str) -> Likeness { likeness(Label(a), Label(b)) }

test compare {
  "Glue sticks", " GLUESTICK:"          => :same
  "Qty.", "Quantity"                    => :same
  "Boxes of batteries", "Box battery"   => :same
  "Papier-mâché", "papier mache"        => :same
  "Pens & pencils", "Pens and pencils"  => :same
  "#", "#"                              => :same
  "Copy paper", "Paper, copy"           => :reordered
  "Scissors", "Scisors"                 => :near
  "Erasers", "Earsers"                  => :near
  "Staples", "Staplers"                 => :near
  "Construction paper", "Constr. paper" => :near
  "On hand", "In stock"                 => :near
  "Pencils", "Pencils (boxes)"          => :containing
  "Ordered", "Ordered ($)"              => :containing
  "On hand", "On hand 2026"             => :containing
  "Copy paper", "Printer paper"         => :overlapping
  "AA batteries", "AAA batteries"       => :overlapping
  "On hand", "On order"                 => :unlike
  "Pens", "Pins"                        => :unlike
  "Grade 1", "Grade 2"                  => :unlike
  "Grade 1 room 2", "Grade 2 room 1"    => :unlike
  "Binders 1.5 in", "Binders 15 in"     => :unlike
  "Leads .5 mm", "Leads 5 mm"           => :unlike
  "", ""                                => :unlike
}

test "a label is the same as itself, and likeness goes both ways" (a: Text, b: Text) {
  if not a.is_empty() { expect compare(a, a) == :same }
  expect compare(a, b) == compare(b, a)
}
