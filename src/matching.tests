// Checks which files a hold's subject stops, against the rules in README.md and NOTES.md. The plain
// model here tries every reading of the punctuation, and calls none of the service's code.
import random
import unicode
import ./file { Description, File }
import ./hold { Scope }
import ./matter { Matter }
import ./retention { Schedule }
import ./samples { expired, hold_on }
import ./state { State }

// A title or a subject can't be blank, but it can have no words.
fn or_filler(text: Text) -> Text {
  if text.is_blank() { "?" } else { text }
}

// Which of a box's files a hold on these subjects stops. Each file is given as its title, its
// matter's title and its subjects.
fn are_held(subjects: [Text], files: [List<Text>]) -> List<Bool> {
  var state = State()
  state.schedules.put("invoices", Schedule {
    title: "Invoices",
    period: :years(7),
    start: :last_date,
  })

  state.add_hold("h1", hold_on(Scope { subjects: subjects.map(subject => or_filler(subject)) }))
  for number, given in files {
    texts = (given + ["?", "?", "?"]).map(or_filler)
    code = "k".repeat(number + 1)
    state.matters.put(code, Matter(texts[1], :contract))
    about = Description {
      ..expired(),
      title: texts[0],
      matter: code,
      subjects: texts[2..].map(text => text),
    }

    state.files.put(code, File("b1", about))
  }

  state.contents("b1").map(item => not item.held_by.is_empty())
}

fn is_held(subject: Str, title: Str) -> Bool { are_held([subject], [[title]])[0] }

// It has so few letters that drawn texts often share words.
fn draw_text(edit rng: random.Rng, max_size: Int) -> Text {
  characters = "aaabbbc1..-- "
  size = 1 + rng.below(max_size)
  List.filled_by(size, _ => "{Char(characters[rng.below(characters.size)])}").join("")
}

const numerals = "Ⅽ¹"
const signs = "ⓐⓑ℀"

// Puts up to four of those symbols anywhere in the text.
fn with_symbols(edit rng: random.Rng, text: Str, symbols: Str) -> Text {
  choices = symbols.char_list()
  var characters = text.char_list()
  for _ in 0..rng.below(5) {
    characters.insert(rng.below(characters.size + 1), choices[rng.below(choices.size)])
  }

  characters.map(c => "{c}").join("")
}

// A symbol is a mark, or else its spelling between two marks. Either all of a text's symbols are
// spelled out, or just its numerals, or none.
fn spelled_forms(text: Str) -> List<Text> {
  numerals_spelled = text.replace("Ⅽ", "-c-").replace("¹", "-1-")
  [
    numerals_spelled.replace("ⓐ", "-a-").replace("ⓑ", "-b-").replace("℀", "-a-c-"),
    numerals_spelled,
    "{text}",
  ]
}

fn ways_to_read(text: Str) -> List<Text> {
  var ways: List<Text> = [""]
  for c in text.chars {
    choices: List<Text> = match c {
      'a' | 'b' | 'c' | ' ' => ["{c}"]
      '1' => ["<1>"]
      else => [" ", ""]
    }

    ways = Set.of(ways.flat_map(start => choices.map(choice => start + choice))).keys()
  }

  ways
}

// The words of each way to read the text. Letters and digits never share a word.
fn readings(text: Str) -> List<List<Text>> {
  Set.of(spelled_forms(text)).keys().flat_map(form => ways_to_read(form)).map(one => {
    spaced = one.replace("><", "").replace("<", " ").replace(">", " ")
    spaced.words().map(word => "{word}")
  })
}

// A reading with no words counts only if the subject has no other.
fn should_be_held(subjects: [Text], words: Set<Text>) -> Bool {
  subjects.any(subject => {
    worded = readings(subject).filter(reading => not reading.is_empty())
    worded.is_empty() or worded.any(reading => reading.all(word => words.has(word)))
  })
}

fn words_of(file: [Text]) -> Set<Text> {
  Set.of(file.flat_map(text => readings(text).flat_map(all => all)))
}

test "a file is held just when it has each word of some reading of a subject" (seed: u64) {
  var rng = random.new(seed)
  files = [1, 3, 19].map(count => List.filled_by(count, _ => draw_text(edit rng, 12)))
  words = files.map(file => words_of(file))
  for _ in 0..10 {
    subjects = List.filled_by(1 + rng.below(2), _ => draw_text(edit rng, 10))
    expect are_held(subjects, files) == words.map(found => should_be_held(subjects, found))
  }
}

test "that goes for texts with symbols too" (seed: u64) {
  var rng = random.new(seed)
  files = List.filled_by(4, _ => with_symbols(edit rng, draw_text(edit rng, 4), numerals + signs))
  words = files.map(title => words_of([title]))
  for _ in 0..10 {
    subject = with_symbols(edit rng, draw_text(edit rng, 3), numerals + signs)
    expect are_held([subject], files.map(title => [title]))
      == words.map(found => should_be_held([subject], found))
  }
}

test "no file escapes because signs are added to a name, however it's written" (seed: u64) {
  var rng = random.new(seed)
  name = with_symbols(edit rng, "a" + draw_text(edit rng, 8), numerals)
  spelled = name.replace("Ⅽ", "c").replace("¹", "1")
  (one, other) = (with_symbols(edit rng, name, signs), with_symbols(edit rng, spelled, signs))
  expect is_held(one, other) and is_held(other, one)
}

// A character of a name, and whether the hold and the file each have punctuation after it.
data Written { character: Char, is_marked_in_hold: Bool, is_marked_in_file: Bool }
type Name = List<Written> where it.size <= 20

test "no file escapes because a name is punctuated differently" (name: Name) {
  var subject = "x", title = "x"
  for Written { character, is_marked_in_hold, is_marked_in_file } in name {
    subject.add("{character}{if is_marked_in_hold { "-" } else { "" }}")
    title.add("{character}{if is_marked_in_file { "." } else { "" }}")
  }

  expect is_held(subject, title)
}

// NOTES.md's punctuation is whatever isn't a letter, an accent on one, a digit or a space.
fn is_punctuation(c: Char) -> Bool {
  unicode.is_default_ignorable(c)
    or not (c.is_space()
      or unicode.category(c).label is "Lu" | "Ll" | "Lt" | "Lo" | "Mn" | "Mc" | "Me" | "Nd")
}

test "that goes for every character that isn't a letter, a digit or a space" {
  // The first two stand for the private and the unassigned ones, which are most of Unicode.
  var marks = "\u{e000}\u{378}".char_list()
  for code in 0..=0x10ffff {
    c = Char.of(u32(code)) else continue
    if unicode.category(c).label is not "Co" | "Cn" and is_punctuation(c) { marks.push(c) }
  }

  for mark in marks {
    expect is_held("OBrien", "O{mark}Brien") and is_held("O{mark}Brien", "OBrien")
    expect is_held("Brien", "O{mark}Brien") and is_held("O{mark}Brien", "Brien O")
  }
}

// NOTES.md's punctuation, of the characters that Unicode can also spell as letters or digits.
fn is_spelled_symbol(c: Char) -> Bool {
  label = unicode.category(c).label
  (label.starts_with("S") or label is "No" | "Nl" | "Lm") and unicode.nfkd("{c}") != "{c}"
}

test "and for every symbol that can be spelled out, as ™ can" {
  for code in 0..0x20000 {
    symbol = Char.of(u32(code)) else continue
    if not is_spelled_symbol(symbol) { continue }
    expect is_held("Acme", "Acme{symbol}") and is_held("Acme{symbol}", "Acme")
    expect is_held("OBrien", "O{symbol}Brien") and is_held("O{symbol}Brien", "OBrien")
  }
}

test "such a symbol still matches its spelling" {
  (symbol, spelled) =
    each(("Acme™", "AcmeTM"), ("Henry Ⅷ", "Henry VIII"), ("CO₂", "CO2"), ("™", "TM"))
  expect is_held(symbol, spelled) and is_held(spelled, symbol)
  expect not is_held(symbol, "Globex")
}

test "no kind of space joins two words" {
  space = each(' ', '\t', '\n', '\u{a0}', '\u{2009}', '\u{3000}')
  expect not is_held("Walmart", "Wal{space}Mart") and not is_held("Wal{space}Mart", "Walmart")
  expect not is_held("Walmart", "Wal-{space}-Mart")
}

test "nor does a word run on from one of a file's texts to the next" {
  expect are_held(["Walmart"], [["Wal-", "-Mart"], ["Wal-", "?", "-Mart", "Wal-", "-Mart"]])
    == [false, false]
}

test "every decimal digit matches its own 0 to 9, and no other" {
  // Unicode has each set of ten in order, and some sets are next to each other.
  var count = 0
  for code in 0..=0x10ffff {
    digit = Char.of(u32(code)) else continue
    if unicode.category(digit).label != "Nd" { continue }

    for plain in 0..10 {
      expect is_held("Site 1{plain}", "Site 1{digit}") == (plain == count % 10)
      expect is_held("Site 1{digit}", "Site 1{plain}") == (plain == count % 10)
    }

    count += 1
  }
}

// Each letter, and then all that Unicode 17 names as that letter "with" something, such as LATIN
// SMALL LETTER R WITH TAIL. That leaves out ǅ, ǈ, ǋ and ǲ, which are "with" a second letter.
const named_with: List<Text> = [
  "aÀÁÂÃÄÅàáâãäåĀāĂăĄąǍǎǞǟǠǡǺǻȀȁȂȃȦȧȺᶏḀḁẚẠạẢảẤấẦầẨẩẪẫẬậẮắẰằẲẳẴẵẶặⱥ",
  "bƀƁƂƃɃɓᵬᶀḂḃḄḅḆḇꞖꞗ",
  "cÇçĆćĈĉĊċČčƇƈȻȼɕḈḉꞒꞓꞔꟄ\u{1df1d}",
  "dĎďĐđƊƋƌȡɖɗᵭᶁᶑḊḋḌḍḎḏḐḑḒḓꟇꟈ\u{1df25}",
  "eÈÉÊËèéêëĒēĔĕĖėĘęĚěȄȅȆȇȨȩɆɇᶒḔḕḖḗḘḙḚḛḜḝẸẹẺẻẼẽẾếỀềỂểỄễỆệⱸꬴ",
  "fƑƒᵮᶂḞḟꞘꞙ",
  "gĜĝĞğĠġĢģƓǤǥǦǧǴǵɠʛᶃḠḡꞠꞡ",
  "hĤĥĦħȞȟɦḢḣḤḥḦḧḨḩḪḫẖⱧⱨꞕꞪ",
  "iÌÍÎÏìíîïĨĩĪīĬĭĮįİƗǏǐȈȉȊȋɨᵻᶖḬḭḮḯỈỉỊị\u{1df1a}",
  "jĴĵǰɈɉʝꞲ",
  "kĶķƘƙǨǩᶄḰḱḲḳḴḵⱩⱪꝀꝁꝂꝃꝄꝅꞢꞣ",
  "lĹĺĻļĽľĿŀŁłƚȴȽɫɬɭᴌᶅḶḷḸḹḺḻḼḽⱠⱡⱢꝈꝉꞎꞭꬷꬸꬹ\u{1df04}\u{1df11}\u{1df13}\u{1df26}",
  "mɱᵯᶆḾḿṀṁṂṃⱮꬺ",
  "nÑñŃńŅņŇňƝƞǸǹȠȵɲɳᵰᶇṄṅṆṇṈṉṊṋꞐꞑꞤꞥꬻ\u{1df27}",
  "oÒÓÔÕÖØòóôõöøŌōŎŏŐőƟƠơǑǒǪǫǬǭǾǿȌȍȎȏȪȫȬȭȮȯȰȱṌṍṎṏṐṑṒṓỌọỎỏỐốỒồỔổỖỗỘộỚớỜờỞởỠỡỢợⱺꝊꝋꝌꝍ\u{1df1b}",
  "pƤƥᵱᵽᶈṔṕṖṗⱣꝐꝑꝒꝓꝔꝕ",
  "qɋʠꝖꝗꝘꝙ",
  "rŔŕŖŗŘřȐȑȒȓɌɍɼɽɾᵲᵳᶉṘṙṚṛṜṝṞṟⱤꞦꞧꭆꭉ\u{1df16}\u{1df28}",
  "sŚśŜŝŞşŠšȘșȿʂᵴᶊṠṡṢṣṤṥṦṧṨṩⱾꞨꞩꟅꟉꟊ\u{a7cc}\u{a7cd}\u{1df1e}\u{1df29}",
  "tŢţŤťŦŧƫƬƭƮȚțȶȾʈᵵṪṫṬṭṮṯṰṱẗⱦ\u{1df09}\u{1df2a}",
  "uÙÚÛÜùúûüŨũŪūŬŭŮůŰűŲųƯưǓǔǕǖǗǘǙǚǛǜȔȕȖȗᵾᶙṲṳṴṵṶṷṸṹṺṻỤụỦủỨứỪừỬửỮữỰựꞸꞹꭎꭒ",
  "vƲʋᶌṼṽṾṿⱱⱴꝞꝟ",
  "wŴŵẀẁẂẃẄẅẆẇẈẉẘⱲⱳ",
  "xᶍẊẋẌẍꭖꭗꭘꭙ",
  "yÝýÿŶŷŸƳƴȲȳɎɏẎẏẙỲỳỴỵỶỷỸỹỾỿꭚ",
  "zŹźŻżŽžƵƶȤȥɀʐʑᵶᶎẐẑẒẓẔẕⱫⱬⱿꟆ",
]

test "every Latin letter with a hook, a stroke or the like matches its plain letter, and no other" {
  expect unicode.version == "17.0.0"  // A later one may have more letters.
  for letters in named_with {
    for letter in letters.chars {
      for other in named_with {
        (plain, is_own) = (other[..1], other == letters)
        expect is_held("Gba{plain}a", "Gba{letter}a") == is_own
        expect is_held("Gba{letter}a", "Gba{plain}a") == is_own
      }
    }
  }
}

test "a letter that's named as some other letter isn't taken for a plain one" {
  (letter, plain) = each(("ɚ", "e"), ("ʆ", "s"), ("ɻ", "r"), ("ʓ", "z"), ("ɟ", "j"), ("р", "p"))
  expect not is_held("Gba{plain}a", "Gba{letter}a")
}
