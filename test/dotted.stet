// The texts that are slowest to match, which have a punctuation mark after every letter.
import random { Rng }
import ./records { Description }

// Few letters make the most readings look alike, and many make the most different words.
pub const alphabets: List<Text> = ["a", "ab", "abcdefghijklmnopqrstuvwxy"]

// `size` bytes, such as "a.b.b.a.".
pub fn text(edit rng: Rng, letters: Str, size: Int) -> Text {
  List.filled_by(size / 2, _ => "{Char(letters[rng.below(letters.size)])}.").join("")
}

// A title and 20 subjects, each of which is `spare` bytes short of its limit.
pub fn description(edit rng: Rng, letters: Str, spare: Int = 0) -> Description {
  Description {
    title: text(edit rng, letters, 400 - spare),
    subjects: List.filled_by(20, _ => text(edit rng, letters, 120 - spare)),
  }
}

// Subjects for a hold. Each misses only by its last word, though a box has all of its letters.
pub fn near_misses(edit rng: Rng, count: Int = 100) -> List<Text> {
  List.filled_by(count, index => text(edit rng, alphabets[index % 3], 108) + "yyyyyyyyyyyy")
}
