// Says how alike two labels are.
import unicode

// From the weakest to the strongest. Only a sure likeness is trusted without asking the school.
pub table Likeness | is_sure: Bool {
  unlike           | false
  overlapping      | false  // "Copy paper" and "Printer paper"
  containing       | false  // "Pencils" and "Pencils (boxes)"
  near             | false  // "Scissors" and "Scisors", but also "Staples" and "Stapler"
  reordered        | true   // "Copy paper" and "Paper, copy"
  same             | true   // "Glue sticks" and "GLUESTICK:"
  confirmed        | true   // The school has said so. No two labels are this alike by themselves.
}

pub type Label {
  pub readonly text: Text,
  words: List<Text>,  // In lower case and singular, without accents or filler.
  numbers: List<Text>,
  run_together: Text,
}

const filler: List<Text> = ["of", "the", "and"]
const abbreviations = Map.of_pairs([("qty", "quantity"), ("amt", "amount"), ("pkg", "package")])

// Headings that usually mean the same on a supply count, as `run_together` spells them.
const synonyms: List<List<Text>> = [
  ["onhand", "instock", "stock", "have", "available", "inventory"],
  ["toorder", "need", "needed", "request", "requested", "wanted"],
  ["note", "comment", "remark"],
]

pub fn Label.new(text: Str) -> Label {
  claim result.text == text

  words = split_words(text).filter(word => not filler.has(word)).map(word => base_form(word))
  Label {
    text,
    numbers: words.filter(word => is_number(word)),
    run_together: words.join(""),
    words,
  }
}

pub fn Label.has_words(self) -> Bool { not @words.is_empty() }
pub fn Label.has_word(self, word: Str) -> Bool { @words.any(each => each == word) }

pub fn Label.has_only_words(self, allowed: [Text]) -> Bool {
  @has_words() and @words.all(word => allowed.has(word))
}

// Unlike a code such as "A-104", a name has a real word in it.
pub fn Label.is_name(self) -> Bool { @words.any(word => is_significant(word)) }

type CharClass = letter | digit | symbol | separator

fn char_class(char: Char) -> CharClass {
  if char.is_digit() { return :digit }
  match unicode.category(char) {
    :currency_symbol | :math_symbol => :symbol  // "Ordered ($)" isn't "Ordered".
    :nonspacing_mark | :spacing_mark | :decimal_number => :letter
    else => if char == '%' {
      :symbol
    } else if unicode.is_letter(char) {
      :letter
    } else {
      :separator
    }
  }
}

fn split_words(text: Str) -> List<Text> {
  chars = unicode.fold_full(unicode.nfkd(text)).char_list().filter(char => not is_ignored(char))
  var words = List<Text>(), previous = CharClass.separator
  for index, char in chars {
    // The point in 0.5 and the stroke in 1/2 belong to the number.
    is_in_number = char is '.' | '/' and chars.get(index + 1) is some(next) and next.is_digit()
    class = if is_in_number and previous is not :letter {
      CharClass.digit
    } else {
      char_class(char)
    }

    if class is not :separator {
      if class != previous { words.push("") }
      words[words.size - 1].push_char(char)
    }

    previous = class
  }

  words
}

// Accents, apostrophes and invisible characters.
fn is_ignored(char: Char) -> Bool {
  char is '\u{300}'..='\u{36f}' | '\'' | '\u{2019}' or unicode.is_default_ignorable(char)
}

fn base_form(word: Str) -> Text {
  if abbreviations.get(word) is some(full) { return full }
  if word.size <= 3 or word.ends_with("ss") { return word }
  if word.strip_suffix("ies") is some(stem) { return "{stem}y" }
  if ["xes", "ches", "shes", "sses"].any(ending => word.ends_with(ending)) {
    return word.trim_suffix("es")
  }

  word.trim_suffix("s")
}

fn is_number(word: Str) -> Bool { word.bytes.any(byte => byte.is_digit()) }
fn is_significant(word: Str) -> Bool { word.size >= 3 and not is_number(word) }

pub fn likeness(a: Label, b: Label) -> Likeness {
  if a.words.is_empty() or b.words.is_empty() {
    return if a.text == b.text and not a.text.is_empty() { :same } else { :unlike }
  }

  // "Grade 1" is as different from "Grade 2" as any two labels can be.
  has_same_numbers = a.numbers == b.numbers
  if has_same_numbers and a.run_together == b.run_together { return :same }
  if not has_same_numbers and not a.numbers.is_empty() and not b.numbers.is_empty() {
    return :unlike
  }

  if synonyms.any(group => group.has(a.run_together) and group.has(b.run_together)) { return :near }

  shared_by_a = a.words.count(word => has_near_word(b, word))
  if shared_by_a == 0 { return :unlike }
  shared_by_b = b.words.count(word => has_near_word(a, word))
  if shared_by_a == a.words.size and shared_by_b == b.words.size {
    return if a.words.sorted() == b.words.sorted() { :reordered } else { :near }
  }

  if not a.words.any(word => is_significant(word) and has_near_word(b, word)) { return :unlike }
  if shared_by_a == a.words.size or shared_by_b == b.words.size { return :containing }
  if 2 * (shared_by_a + shared_by_b) >= a.words.size + b.words.size {
    :overlapping
  } else {
    :unlike
  }
}

// How much a text is like the nearest of these labels.
pub fn best_likeness(wanted: [Label], text: Str) -> Likeness {
  label = Label(text)
  var best = Likeness.unlike
  for each in wanted {
    found = likeness(each, label)
    if Int(found) > Int(best) { best = found }
  }

  best
}

fn has_near_word(label: Label, word: Str) -> Bool { label.words.any(each => is_near(each, word)) }

// Whether the words are equal, one is cut short, or they're one slip of the keyboard apart.
fn is_near(a: Str, b: Str) -> Bool {
  if a == b { return true }
  shorter = min(a.size, b.size)
  if shorter < 4 or is_number(a) or is_number(b) { return false }

  var start = 0
  while start < shorter and a[start] == b[start] { start += 1 }
  if start == shorter { return true }
  if max(a.size, b.size) < 5 { return false }

  (x, y) = (a.bytes[start..], b.bytes[start..])
  is_swap = min(x.size, y.size) >= 2 and x[0] == y[1] and x[1] == y[0] and x[2..] == y[2..]
  is_swap or x[1..] == y[1..] or x[1..] == y or x == y[1..]
}
