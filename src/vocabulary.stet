// Looks for a hold's subjects among the words of a file, or of a whole box.
//
// A run with n marks has 2^n readings, and about n²/2 words, so neither is ever listed. Instead the
// places where a word can begin are put in a trie, and a subject is followed through that.
part vocabulary_proofs

import bitset { BitSet }
import ./keywords { Keywords, a_run_finds_itself, begins_with_word, is_word_of, mark }

// `alphabet` has each byte that's in any of the words.
pub type Vocabulary { pub readonly keywords: read Keywords, root: Node, alphabet: [Bool; 256] }
  claim every word: [u8] { @root.has(word) == @keywords.has_word(word) }
  claim every run in @keywords.runs {
    every byte in run.bytes { @alphabet[byte] }
  }

pub fn Vocabulary.new(keywords: Keywords) -> Vocabulary {
  claim identical(result.keywords, keywords)

  var tails = List<Tail>(), alphabet = [false; 256]
  for run in keywords.runs {
    invariant every word: [u8] {
      any_begins_with(tails, word)
        == any done in keywords.runs { not _rest.has(done) and is_word_of(done.bytes, word) }
    }

    tails.append(tails_of(run.bytes))
    for byte in run.bytes { alphabet[byte] = true }
  }

  Vocabulary { keywords, root: Node(tails), alphabet }
}

pub fn Vocabulary.finds(self, subject: Keywords) -> Bool {
  claim result == @keywords.mentions(subject)

  subject.runs.all(run => @finds_run(run))
}

fn Vocabulary.finds_run(self, run: Str) -> Bool {
  claim result == @keywords.has_reading([], run.bytes)

  // These two shortcuts settle most runs much sooner than a walk would.
  proof a_run_finds_itself(@keywords, run)
  if @keywords.runs.has(run) { return true }

  proof a_reading_keeps_to_the_alphabet(self, [], run.bytes)
  if run.bytes.any(byte => byte != mark and not @alphabet[byte]) { return false }

  var dead_ends = BitSet()
  @walk(@root, proof_only([]), run.bytes, 0, edit dead_ends)
}

// Whether the run can be read to its end, given that `word`, as read so far, has led to `node`.
// `dead_ends` has the positions where beginning a new word is known to lead nowhere.
fn Vocabulary.walk(
  self,
  node: Node,
  word: ProofOnly<List<u8>>,
  run: [u8],
  at: Size,
  edit dead_ends: BitSet,
) -> Bool {
  proved require word.size <= at <= run.size and @leads_to(word, node) and @are_dead(run, dead_ends)
  claim result == @keywords.has_reading(word, run[at..])
  claim @are_dead(run, dead_ends)

  byte = run.get(at) else return node.ends_word()
  if byte == mark {
    if node.ends_word() and not dead_ends.has(at + 1) {
      // allow(may-not-terminate): each call is a byte further along the run.
      if @walk(@root, proof_only([]), run, at + 1, edit dead_ends) { return true }
      dead_ends.add(at + 1)
    }

    return @walk(node, word, run, at + 1, edit dead_ends)
  }

  match node {
    :leaf(tails) => {
      rests = rests_after(tails, byte)
      if not rests.is_empty() {
        return @walk(:leaf(rests), proof_only(word + [byte]), run, at + 1, edit dead_ends)
      }
    }
    :fork(_, bytes, children) => {
      // On so few bytes, this is much quicker than `find`.
      if bytes.find_where(next => next == byte) is some(index) {
        return @walk(children[index], proof_only(word + [byte]), run, at + 1, edit dead_ends)
      }
    }
  }

  proof a_reading_needs_a_word(self, word + [byte], run[at + 1..])
  false
}

// The rest of a run, from some place in it.
type Tail = [u8]

// The ways that a word can go on. A fork has a child for each of the bytes that can come next.
type Node = leaf(List<Tail>) | fork(ends_word: Bool, bytes: List<u8>, children: List<Node>)

// These only affect speed and memory. Tails that go on alike get a larger leaf, since copies of one
// text would otherwise take a fork for each letter of each tail.
const max_tails_in_leaf = 16
const max_alike_in_leaf = 256

fn fit_in_leaf(tails: [Tail]) -> Bool {
  if tails.size <= max_tails_in_leaf { return true }
  next = past_marks(tails[0]).first()
  tails.size <= max_alike_in_leaf and tails.all(tail => past_marks(tail).first() == next)
}

fn Node.new(take tails: List<Tail>) -> Node {
  claim every word: [u8] { result.has(word) == any_begins_with(old tails, word) }

  if fit_in_leaf(tails) { return :leaf(tails) }

  var ends_word = false, bytes = List<u8>(), groups = List<List<Tail>>()
  for done, tail in take tails {
    invariant groups.size == bytes.size
    invariant ends_word == any_begins_with((old tails)[..done], [])
    invariant every word: [u8] {
      if word.size > 0 {
        any_begins_with((old tails)[..done], word)
          == (bytes.find_or_end(word[0]) < bytes.size
            and any_begins_with(groups[bytes.find_or_end(word[0])], word[1..]))
      }
    }

    if is_at_break(tail) { ends_word = true }
    rest = past_marks(tail)
    byte = rest.first() else continue
    index = bytes.find_or_end(byte)
    if index == bytes.size {
      bytes.push(byte)
      groups.push([])
    }

    groups[index].push(rest[1..])
  }

  var children = List<Node>()
  for done, group in take groups {
    invariant children.size == done

    // allow(may-not-terminate): each level takes a byte off every tail, and a run isn't long.
    children.push(Node(group))
  }

  :fork(ends_word, bytes, children)
}

fn Node.ends_word(self) -> Bool {
  claim result == @has([])

  match self {
    :leaf(tails) => tails.any(is_at_break)
    :fork(ends_word, _, _) => ends_word
  }
}

// A word can begin where the run does, or after any of its marks.
fn tails_of(run: [u8]) -> List<Tail> {
  claim every word: [u8] { any_begins_with(result, word) == is_word_of(run, word) }

  var tails: List<Tail> = [run]
  for at, byte in run {
    if byte == mark { tails.push(run[at + 1..]) }
  }

  tails
}

// What follows `byte` in each tail that goes on with it.
fn rests_after(tails: [Tail], byte: u8) -> List<Tail> {
  claim are_rests_after(result, tails, byte)

  var rests = List<Tail>()
  for tail in tails {
    rest = past_marks(tail)
    if rest.first() == byte { rests.push(rest[1..]) }
  }

  rests
}

fn is_at_break(tail: Tail) -> Bool { tail.is_empty() or tail[0] == mark }

fn past_marks(tail: Tail) -> Tail {
  claim result.size == 0 or result[0] != mark
  claim go_on_alike(result, tail)

  var rest = tail
  while rest.first() == mark { rest = rest[1..] }

  rest
}
