// The words that subjects are matched by. A hold that misses a file costs far more than one that
// catches too many, so case, accents, punctuation and word order are all ignored.
//
// Files, matters and holds are saved with their keywords. If the way of splitting changes, migrate
// all three.
part keywords_proofs

import unicode
import server/store
import ./folding { plain_form }

// Stands for any punctuation, which may be read as a break between words or as if it weren't there.
pub const mark: u8 = '.'

// A run is letters, or else digits, with nothing between them but marks. So the runs of
// "Wal-Mart's C-12" are "wal.mart.s", "c" and "12".
pub type Keywords { pub readonly runs: Set<Text> }
pub Keywords is store.Row
pub Keywords is Equal

// The words of all the text's spellings.
pub fn Keywords.new(text: Str) -> Keywords {
  claim spellings(text) returns _
  claim every run: Text {
    result.runs.has(run) == any spelling in spellings(text) { spelling.runs.has(run) }
  }

  var keywords = Keywords { runs: Set() }
  for spelling in spellings(text) { keywords.add_all(spelling) }
  keywords
}

// Claims take splitting as given, and use these two to say which texts were split.
pub spec fn has_run(text: Str, run: Text) -> Bool {
  Keywords(text) returns _ and Keywords(text).runs.has(run)
}

pub spec fn is_spelling_of(subject: Str, spelling: Keywords) -> Bool {
  spellings(subject) returns _ and any one in spellings(subject) { identical(one, spelling) }
}

// A symbol such as ™ is punctuation, but it also folds to letters. So "RockyⅣ™" has the spellings
// "rocky.iv.tm", "rocky.iv" and "rocky", and a hold on it looks for any of them. Reading each
// symbol by itself would take 2^n spellings, which is too many for the largest boxes.
pub fn spellings(subject: Str) -> List<Keywords> {
  claim result.size > 0

  var found: List<Keywords> = [split(subject)]
  if not subject.chars.any(is_spelled_symbol) { return found }

  for keeps_numerals in [true, false] {
    other = split(without_symbols(subject, keeps_numerals))
    if not other.runs.is_empty() { _ = found.push_unique(other) }
  }

  found
}

fn without_symbols(text: Str, keeps_numerals: Bool) -> Text {
  var plain = ""
  for c in text.chars {
    is_kept = not is_spelled_symbol(c) or (keeps_numerals and is_numeral(c))
    plain.push_char(if is_kept { c } else { Char(mark) })
  }

  plain
}

fn is_numeral(c: Char) -> Bool { unicode.category(c) is :letter_number | :other_number }

fn is_spelled_symbol(c: Char) -> Bool {
  Int(c) > 0x7f and kind_of(c) is :punctuation and unicode.nfkd("{c}") != "{c}"
}

fn split(text: Str) -> Keywords {
  var spaced = "", previous = Kind.space, is_marked = false
  for typed in text.chars {
    // A symbol that's spelled out has a mark on each side, since it may still be a break.
    is_punctuation = kind_of(typed) is :punctuation
    if is_punctuation { is_marked = true }
    for c in unicode.nfkd(unicode.fold_full(unicode.nfkd("{typed}"))).chars {
      // A mark such as ´ comes apart into a space and an accent, but nobody typed a space.
      kind = if c == ' ' and is_punctuation { :punctuation } else { kind_of(c) }
      if kind is :punctuation { is_marked = true }
      if kind is :punctuation | :accent { continue }

      if kind != previous or kind is :whole_word | :space {
        spaced.push(' ')
      } else if is_marked {
        spaced.push(mark)
      }

      if kind is not :space { spaced.add(plain_form(c)) }
      previous = kind
      is_marked = false
    }

    if is_punctuation { is_marked = true }
  }

  var runs = Set<Text>()
  for run in spaced.words() { _ = runs.add(run) }
  Keywords { runs }
}

pub fn Keywords.add_all(edit self, more: Keywords) {
  claim every run: Text {
    @runs.has(run) == ((old @runs).has(run) or more.runs.has(run))
  }

  @runs.add_all(more.runs)
}

// The rule: the subject can be read so that each of its words is here. A Vocabulary works it out.
pub spec fn Keywords.mentions(self, subject: Keywords) -> Bool {
  every run in subject.runs { @has_reading([], run.bytes) }
}

// `word` is as much of the current word as has been read, and `rest` is the rest of its run.
pub spec fn Keywords.has_reading(self, word: [u8], rest: [u8]) -> Bool {
  decreases rest.size

  if rest.size == 0 { return @has_word(word) }
  if rest[0] != mark { return @has_reading(word + [rest[0]], rest[1..]) }
  (@has_word(word) and @has_reading([], rest[1..])) or @has_reading(word, rest[1..])
}

pub spec fn Keywords.has_word(self, word: [u8]) -> Bool {
  any run in @runs { is_word_of(run.bytes, word) }
}

pub spec fn is_word_of(run: [u8], word: [u8]) -> Bool {
  any at in 0..=run.size {
    (at == 0 or run[at - 1] == mark) and begins_with_word(run[at..], word)
  }
}

// The word has to end at a mark or at the run's end. Any marks before that are passed over.
pub spec fn begins_with_word(tail: [u8], word: [u8]) -> Bool {
  decreases tail.size

  if word.size == 0 { return tail.size == 0 or tail[0] == mark }
  if tail.size == 0 { return false }
  if tail[0] == mark { return begins_with_word(tail[1..], word) }
  tail[0] == word[0] and begins_with_word(tail[1..], word[1..])
}

// Letters and digits never share a word, so "C1234" and "C-1234" have the same two.
type Kind = letter | digit | whole_word | space | punctuation | accent

fn kind_of(c: Char) -> Kind {
  // A zero-width space or a soft hyphen can't be seen, but it may be all that parts two words.
  if unicode.is_default_ignorable(c) { return :punctuation }
  match unicode.category(c) {
    :nonspacing_mark | :spacing_mark | :enclosing_mark => :accent
    :decimal_number => :digit
    :other_letter if is_written_without_spaces(c) => :whole_word
    :lowercase_letter | :uppercase_letter | :titlecase_letter | :other_letter => :letter
    else => if c.is_space() { :space } else { :punctuation }
  }
}

fn is_written_without_spaces(c: Char) -> Bool {
  unicode.script(c) is :han | :hiragana | :katakana | :thai | :lao | :khmer | :myanmar
}
