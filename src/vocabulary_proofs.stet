// The terms and lemmas which show that a Vocabulary keeps to `Keywords.mentions`.
part of vocabulary

spec fn any_begins_with(tails: [Tail], word: [u8]) -> Bool {
  any tail in tails { begins_with_word(tail, word) }
}

spec fn go_on_alike(one: Tail, other: Tail) -> Bool {
  every word: [u8] {
    if word.size > 0 { begins_with_word(one, word) == begins_with_word(other, word) }
  }
}

spec fn are_rests_after(rests: [Tail], tails: [Tail], byte: u8) -> Bool {
  every word: [u8] {
    if word.size > 0 and word[0] == byte {
      any_begins_with(rests, word[1..]) == any_begins_with(tails, word)
    }
  }
}

spec fn Node.has(self, word: [u8]) -> Bool {
  decreases word.size

  match self {
    :leaf(tails) => any_begins_with(tails, word)
    :fork(ends_word, bytes, children) => {
      if word.size == 0 { return ends_word }
      index = bytes.find_or_end(word[0])
      index < bytes.size and index < children.size and children[index].has(word[1..])
    }
  }
}

// The node has the rest of each word that begins with `start`, and nothing else.
spec fn Vocabulary.leads_to(self, start: [u8], node: Node) -> Bool {
  every word: [u8] {
    if start.is_prefix_of(word) { node.has(word[start.size..]) == @keywords.has_word(word) }
  }
}

spec fn Vocabulary.are_dead(self, run: [u8], dead_ends: BitSet) -> Bool {
  every at in 0..=run.size {
    if dead_ends.has(at) { not @keywords.has_reading([], run[at..]) }
  }
}

proof fn a_reading_needs_a_word(vocabulary: Vocabulary, start: [u8], rest: [u8]) {
  require start.size + rest.size <= 1 << 48
  require every word: [u8] {
    if start.is_prefix_of(word) { not vocabulary.keywords.has_word(word) }
  }

  claim not vocabulary.keywords.has_reading(start, rest)
  decreases rest.size

  if rest.size > 0 {
    a_reading_needs_a_word(
      vocabulary,
      if rest[0] == mark { start } else { start + [rest[0]] },
      rest[1..],
    )
  }
}

proof fn a_reading_keeps_to_the_alphabet(vocabulary: Vocabulary, word: [u8], rest: [u8]) {
  claim if vocabulary.keywords.has_reading(word, rest) {
    (every byte in word { vocabulary.alphabet[byte] })
      and every byte in rest { byte == mark or vocabulary.alphabet[byte] }
  }

  decreases rest.size

  prove every run in vocabulary.keywords.runs {
    every at in 0..=run.size {
      if begins_with_word(run.bytes[at..], word) {
        every byte in word { vocabulary.alphabet[byte] }
      }
    }
  } by {
    a_word_has_its_tails_bytes(run.bytes[at..], word)
  }

  if rest.size > 0 {
    a_reading_keeps_to_the_alphabet(vocabulary, word + [rest[0]], rest[1..])
    a_reading_keeps_to_the_alphabet(vocabulary, word, rest[1..])
    a_reading_keeps_to_the_alphabet(vocabulary, [], rest[1..])
  }
}

proof fn a_word_has_its_tails_bytes(tail: [u8], word: [u8]) {
  claim if begins_with_word(tail, word) {
    every byte in word { tail.has(byte) }
  }
}
