// The plain characters that people type for a letter or a digit.
import text_search
import unicode

// Unicode doesn't take ø, ƙ or æ apart, but people type them as o, k and ae. The library goes
// first, so any two characters that it folds alike stay alike.
pub fn plain_form(c: Char) -> Text {
  var plain = ""
  for folded in text_search.fold("{c}").chars {
    if unicode.digit_value(folded) is some(value) {
      plain.add_int(value)
    } else {
      plain.push_char(plain_letters.get(folded) else folded)
    }
  }

  plain
}

const plain_letters: Map<Char, Char> = Map.of_pairs(
  rare_letters.flat_map(row => row.char_list()[1..].map(letter => (letter, Char(row[0]))))
)

// Each letter, and then the small letters that Unicode names as that one "with" a hook, a stroke or
// the like, and that the library leaves as they are.
const rare_letters: List<Text> = [
  "aᶏ",
  "bᵬᶀꞗ",
  "cɕꞓꞔ\u{1df1d}",
  "dȡᵭᶁᶑꟈ\u{1df25}",
  "eᶒⱸꬴ",
  "fᵮᶂꞙ",
  "gʛᶃꞡ",
  "hɦⱨꞕ",
  "iᵻᶖ\u{1df1a}",
  "jʝ",
  "kᶄⱪꝁꝃꝅꞣ",
  "lȴɫɬɭᴌᶅⱡꝉꞎꬷꬸꬹ\u{1df04}\u{1df11}\u{1df13}\u{1df26}",
  "mɱᵯᶆꬺ",
  "nȵɳᵰᶇꞑꞥꬻ\u{1df27}",
  "oⱺꝋꝍ\u{1df1b}",
  "pᵱᵽᶈꝑꝓꝕ",
  "qʠꝗꝙ",
  "rɼɽɾᵲᵳᶉꞧꭆꭉ\u{1df16}\u{1df28}",
  "sȿʂᵴᶊꞩꟊ\u{a7cd}\u{1df1e}\u{1df29}",
  "tƫȶᵵ\u{1df09}\u{1df2a}",
  "uᵾᶙꞹꭎꭒ",
  "vᶌⱱⱴꝟ",
  "wⱳ",
  "xᶍꭖꭗꭘꭙ",
  "yỿꭚ",
  "zɀʐʑᵶᶎⱬ",
]
