// The words that subjects are matched by. A hold that misses a file costs far more than one that
// catches too many, so case, accents, punctuation and word order are all ignored.
//
// Files and holds are saved with their keywords. If the way of splitting changes, migrate both.
import unicode
import server/store

pub type Keywords { pub readonly words: Set<Text> }
pub Keywords is store.Row
pub Keywords is Equal

pub fn Keywords.new(text: Str) -> Keywords {
  var spaced = "", previous = Kind.separator
  for c in unicode.nfkd(unicode.fold_full(unicode.nfkd(text))).chars {
    kind = kind_of(c)
    if kind is :ignored { continue }
    if kind != previous or kind is :whole_word { spaced.push(' ') }
    if kind is not :separator { spaced.push_char(plain_letter(c)) }
    previous = kind
  }

  var words = Set<Text>()
  for word in spaced.words() { _ = words.add(word) }
  Keywords { words }
}

pub fn Keywords.has_all(self, wanted: Keywords) -> Bool { @words.has_all(wanted.words) }

pub fn Keywords.add_all(edit self, more: Keywords) { @words.add_all(more.words) }

// A word is a run of letters or a run of digits, so "C1234" and "C-1234" have the same two.
type Kind = letter | digit | whole_word | separator | ignored

fn kind_of(c: Char) -> Kind {
  if unicode.is_default_ignorable(c) { return :ignored }
  match unicode.category(c) {
    :nonspacing_mark | :spacing_mark | :enclosing_mark => :ignored
    :decimal_number => :digit
    :other_letter if is_written_without_spaces(c) => :whole_word
    :lowercase_letter | :uppercase_letter | :titlecase_letter | :other_letter => :letter
    else => :separator
  }
}

fn is_written_without_spaces(c: Char) -> Bool {
  unicode.script(c) is :han | :hiragana | :katakana | :thai | :lao | :khmer | :myanmar
}

// Unicode doesn't take these apart into a letter and an accent, but people type them as if it did.
fn plain_letter(c: Char) -> Char {
  match c {
    'ø' => 'o'
    'ł' => 'l'
    'đ' => 'd'
    'ħ' => 'h'
    'ı' => 'i'
    else => c
  }
}
