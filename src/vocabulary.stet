// Looks for a hold's subjects among the words of a file, or of a whole box.
//
// A run with n marks has 2^n readings, and about n²/2 words, so neither is ever listed. Instead the
// places where a word can begin are put in a trie, and a subject is followed through that.
import bitset { BitSet }
import ./keywords { Keywords, mark }

// `alphabet` has each byte that's in any of the words.
pub type Vocabulary { pub readonly keywords: read Keywords, root: Node, alphabet: [Bool; 256] }

pub fn Vocabulary.new(keywords: Keywords) -> Vocabulary {
  var tails = List<Tail>(), alphabet = [false; 256]
  for run in keywords.runs {
    tails.append(tails_of(run.bytes))
    for byte in run.bytes { alphabet[byte] = true }
  }

  Vocabulary { keywords, root: Node(tails), alphabet }
}

pub fn Vocabulary.finds(self, subject: Keywords) -> Bool {
  claim result == @keywords.mentions(subject)

  subject.runs.all(run => @finds_run(run.bytes))
}

fn Vocabulary.finds_run(self, run: [u8]) -> Bool {
  // The walk would only learn this after trying each way to reach that byte.
  if run.any(byte => byte != mark and not @alphabet[byte]) { return false }

  var dead_ends = BitSet()
  @walk(@root, run, 0, edit dead_ends)
}

// Whether the run can be read to its end, given that the word so far has led to `node`.
// `dead_ends` has the positions where beginning a new word is known to lead nowhere.
fn Vocabulary.walk(self, node: Node, run: [u8], at: Size, edit dead_ends: BitSet) -> Bool {
  byte = run.get(at) else return node.ends_word()
  if byte == mark {
    if node.ends_word() and not dead_ends.has(at + 1) {
      // allow(may-not-terminate): each call is a byte further along the run.
      if @walk(@root, run, at + 1, edit dead_ends) { return true }
      dead_ends.add(at + 1)
    }

    return @walk(node, run, at + 1, edit dead_ends)
  }

  match node {
    :leaf(tails) => {
      rests = rests_after(tails, byte)
      not rests.is_empty() and @walk(:leaf(rests), run, at + 1, edit dead_ends)
    }
    :fork(_, bytes, children) => {
      // On so few bytes, this is much quicker than `find`.
      index = bytes.find_where(next => next == byte) else return false
      @walk(children[index], run, at + 1, edit dead_ends)
    }
  }
}

// The rest of a run, from some place in it.
type Tail = [u8]

// The ways that a word can go on. A fork has a child for each of the bytes that can come next.
type Node = leaf(List<Tail>) | fork(ends_word: Bool, bytes: List<u8>, children: List<Node>)

// This only affects speed.
const max_tails_in_leaf = 16

fn Node.new(take tails: List<Tail>) -> Node {
  if tails.size <= max_tails_in_leaf { return :leaf(tails) }

  var ends_word = false, bytes = List<u8>(), groups = List<List<Tail>>()
  for tail in take tails {
    if is_at_break(tail) { ends_word = true }
    rest = past_marks(tail)
    byte = rest.first() else continue
    index = bytes.find_or_end(byte)
    if index == bytes.size {
      bytes.push(byte)
      groups.push([])
    }

    groups[index].push(rest[1..])
  }

  var children = List<Node>()

  // allow(may-not-terminate): each level takes a byte off every tail, and a run's size is limited.
  for group in take groups { children.push(Node(group)) }
  :fork(ends_word, bytes, children)
}

fn Node.ends_word(self) -> Bool {
  match self {
    :leaf(tails) => tails.any(is_at_break)
    :fork(ends_word, _, _) => ends_word
  }
}

// A word can begin where the run does, or after any of its marks.
fn tails_of(run: [u8]) -> List<Tail> {
  var tails: List<Tail> = [run]
  for at, byte in run {
    if byte == mark { tails.push(run[at + 1..]) }
  }

  tails
}

// What follows `byte` in each tail that goes on with it.
fn rests_after(tails: [Tail], byte: u8) -> List<Tail> {
  var rests = List<Tail>()
  for tail in tails {
    rest = past_marks(tail)
    if rest.first() == byte { rests.push(rest[1..]) }
  }

  rests
}

fn is_at_break(tail: Tail) -> Bool { tail.is_empty() or tail[0] == mark }

fn past_marks(tail: Tail) -> Tail {
  var rest = tail
  while rest.first() == mark { rest = rest[1..] }
  rest
}
