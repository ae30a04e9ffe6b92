// What follows from `Keywords.mentions`.
part of keywords

spec fn unmarked(run: [u8]) -> [u8] { run.filter(byte => byte != mark) }

// A subject is found if the file has its runs, however differently the two are punctuated.
pub proof fn punctuation_hides_no_name(file: Keywords, subject: Keywords) {
  require every wanted in subject.runs {
    any run in file.runs { unmarked(run.bytes) == unmarked(wanted.bytes) }
  }

  claim file.mentions(subject)

  prove every run in file.runs { is_word_of(run.bytes, unmarked(run.bytes)) } by {
    a_run_is_a_word(run.bytes)
  }

  prove every wanted in subject.runs { file.has_reading([], wanted.bytes) } by {
    marks_may_be_left_out(file, [], wanted.bytes)
  }
}

pub proof fn a_text_mentions_itself(file: Keywords, text: Str) {
  require Keywords(text) returns _ and spellings(text) returns _
  require every run: Text {
    if has_run(text, run) { file.runs.has(run) }
  }

  claim any spelling in spellings(text) { file.mentions(spelling) }

  spec spelled_out = spellings(text)[0]
  prove every run in spelled_out.runs { file.has_reading([], run.bytes) } by {
    a_run_finds_itself(file, run)
  }
}

pub proof fn a_run_finds_itself(file: Keywords, run: Str) {
  claim if file.runs.has(run) { file.has_reading([], run.bytes) }

  if file.runs.has(run) {
    a_run_is_a_word(run.bytes)
    marks_may_be_left_out(file, [], run.bytes)
  }
}

proof fn a_run_is_a_word(run: [u8]) {
  claim begins_with_word(run, unmarked(run))

  if run.size > 0 { a_run_is_a_word(run[1..]) }
}

proof fn marks_may_be_left_out(file: Keywords, word: [u8], rest: [u8]) {
  require file.has_word(word + unmarked(rest))
  claim file.has_reading(word, rest)
  decreases rest.size

  if rest.size > 0 {
    marks_may_be_left_out(file, word + unmarked(rest[..1]), rest[1..])
  }
}

// It's also found if the file has each of its words when every mark in both is read as a break.
pub proof fn marks_may_all_be_breaks(file: Keywords, subject: Keywords) {
  require every wanted in subject.runs {
    every word in wanted.bytes.parts(mark) {
      any run in file.runs { run.bytes.parts(mark).has(word) }
    }
  }

  claim file.mentions(subject)

  prove every run in file.runs {
    every word in run.bytes.parts(mark) { is_word_of(run.bytes, word) }
  } by {
    each_part_is_a_word(run.bytes, word)
  }

  prove every wanted in subject.runs { file.has_reading([], wanted.bytes) } by {
    the_parts_are_a_reading(file, wanted.bytes)
  }
}

proof fn each_part_is_a_word(run: [u8], word: [u8]) {
  require run.parts(mark).has(word)
  claim is_word_of(run, word)
  decreases run.size

  end = run.find_or_end(mark)
  if word == run[..end] {
    a_part_begins_its_tail(run, word)
  } else {
    each_part_is_a_word(run[end + 1..], word)
  }
}

proof fn a_part_begins_its_tail(tail: [u8], word: [u8]) {
  require word.is_prefix_of(tail)
    and not word.has(mark)
    and (tail.size == word.size or tail[word.size] == mark)
  claim begins_with_word(tail, word)

  if word.size > 0 { a_part_begins_its_tail(tail[1..], word[1..]) }
}

proof fn the_parts_are_a_reading(file: Keywords, run: [u8]) {
  require every word in run.parts(mark) { file.has_word(word) }
  claim file.has_reading([], run)
  decreases run.size

  end = run.find_or_end(mark)
  if end < run.size { the_parts_are_a_reading(file, run[end + 1..]) }
  letters_are_read_on(file, run, end)
}

proof fn letters_are_read_on(file: Keywords, run: [u8], count: Int) {
  require 0 <= count <= run.size and not run[..count].has(mark)
  claim file.has_reading([], run) == file.has_reading(run[..count], run[count..])
  decreases count

  if count > 0 { letters_are_read_on(file, run, count - 1) }
}

// More words never lose a match, so what a box doesn't mention, none of its files does.
pub proof fn more_words_mention_more(fewer: Keywords, more: Keywords, subject: Keywords) {
  require more.runs.has_all(fewer.runs)
  claim if fewer.mentions(subject) { more.mentions(subject) }

  prove every run in subject.runs {
    if fewer.has_reading([], run.bytes) { more.has_reading([], run.bytes) }
  } by {
    more_words_give_more_readings(fewer, more, [], run.bytes)
  }
}

proof fn more_words_give_more_readings(fewer: Keywords, more: Keywords, word: [u8], rest: [u8]) {
  require more.runs.has_all(fewer.runs)
  claim if fewer.has_reading(word, rest) { more.has_reading(word, rest) }
}
