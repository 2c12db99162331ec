// The sentence as the story, the elder sister and the younger sister tell it.
fn sentences(typed: Str) -> List<Text> {
  memory = parse(typed)
  Versions { original, elder, younger } = memory.versions
  [memory.sentence_with(original), memory.sentence_with(elder), memory.sentence_with(younger)]
}

test "three versions are the story's and the two sisters'" {
  expect sentences("We took [the ferry|a fishing boat|a raft] home.")
    == ["We took the ferry home.", "We took a fishing boat home.", "We took a raft home."]
}

test "with two versions, the elder sister sides with the story" {
  expect sentences("We met [a goat|two goats].")
    == ["We met a goat.", "We met a goat.", "We met two goats."]
}

test "whatever touches the brackets goes on the patch" {
  expect parse("We lost (“[Dad|Mum]’s”) hat.") == Memory {
    before: "We lost",
    versions: Versions { original: "(“Dad’s”)", elder: "(“Dad’s”)", younger: "(“Mum’s”)" },
    after: "hat.",
  }
}

test "spaces are tidied, and a sentence begins with a capital" {
  expect sentences(" we \t met [ a goat | two\ngoats ]. ")[2] == "We met two goats."
  expect sentences("[a goat|élise|the dog] ate it!")
    == ["A goat ate it!", "Élise ate it!", "The dog ate it!"]
  expect typing.parse_sentence("we all said “again!”") == "We all said “again!”"
}

test "what wouldn't read as two different sentences is refused" {
  expect parse(each("", " ", "\u{200d}")) fails :blank
  expect parse("We met [a\u{7}|b].") fails :unprintable
  expect parse(each("We met [a|b]", "We met [a.|b]", "[.|!]")) fails :not_a_sentence
  expect parse(each("We [a|b] [c|d].", "We ]a|b[.", "We [a|b.")) fails :bad_brackets
  expect parse(each("We met [a].", "We met [a|b|c|d].")) fails :version_count
  expect parse(each("We met [a|].", "We met [a|\u{200d}].")) fails :blank_version
  expect parse(each("We met [a|A].", "We met [a|b|b\u{200d}].")) fails :no_disagreement
  expect typing.parse_sentence(each("the ferry", "...")) fails :not_a_sentence
}

test "the story's version and each sister's all have to end the sentence" {
  expect parse(
    each("We [ran|hid.|sat.]", "We [ran.|hid|sat.]", "We [ran.|hid.|sat]")
  ) fails :not_a_sentence
  expect sentences("We [ran.|hid!|sat?]") == ["We ran.", "We hid!", "We sat?"]
}

test "what would be drawn with no width is refused" {
  nothing = each("\u{301}", "\u{345}", "\u{200d}", "\u{200c}\u{300}")
  expect typing.parse_words(nothing) fails :blank
  expect parse("We met [a|{nothing}] there.") fails :blank_version
  expect parse("We met [a|b] {nothing} there.") fails :unprintable
  expect typing.parse_sentence("We {nothing} swam.") fails :unprintable
}

table Token | text: Str {
  word      | "goat"
  other     | "ɛß"
  space     | " "
  open      | "["
  bar       | "|"
  close     | "]"
  stop      | "."
  quote     | "”"
}

test "any text is either read or refused" (head: List<Token>, tail: List<Token>) {
  typed = "{head.map(token => token.text).join("")}[a|b]{tail.map(token => token.text).join("")}"
  told = sentences(typed) catch _ { return }
  expect told[1] != told[2]
  expect told.all(sentence => sentence == unicode.words(sentence).join(" "))
}

table Opener | text: Str {
  double     | `"`
  single     | "'"
  curly      | "“"
  curly_one  | "‘"
  low        | "„"
  angled     | "«"
  aside      | "("
}

table FirstWord | typed: Str | told: Str {
  plain         | "we"       | "We"
  one_letter    | "a B&B"    | "A B&B"
  capital       | "We"       | "We"
  accented      | "élise"    | "Élise"
  greek         | "είδαμε"   | "Είδαμε"
  two_accents   | "ẹ̀wà"      | "Ẹ̀wà"
  late_capital  | "deShawn"  | "DeShawn"
  brand         | "iPhones"  | "iPhones"
  foreign_brand | "eÉcole"   | "eÉcole"
  accent_brand  | "ẹ̀Bay"     | "ẹ̀Bay"
  number        | "90s"      | "90s"
  ellipsis      | "…and"     | "…and"
  other_mark    | "¿qué"     | "¿qué"
  apostrophe    | "’twas"    | "’twas"
  caseless      | "海a"      | "海a"
}

type Openers = List<Opener> where it.size <= 3

test "a sentence and each version of a memory get the same first capital" (
  openers: Openers,
  word: FirstWord,
  other: FirstWord,
) {
  marks = openers.map(opener => opener.text).join("")
  expect typing.parse_sentence("{marks}{word.typed} ran. (we hid.)")
    == "{marks}{word.told} ran. (we hid.)"
  expect sentences("{marks}{word.typed} [ran|hid].")[1..]
    == ["{marks}{word.told} ran.", "{marks}{word.told} hid."]
  for typed in [
    "{marks}[{word.typed} ran|{other.typed} hid].",
    "[{marks}{word.typed} ran|{marks}{other.typed} hid].",
  ] {
    expect sentences(typed)[1..] == ["{marks}{word.told} ran.", "{marks}{other.told} hid."]
  }
}

// The capital of ß is two letters, and that of ǆ is ǅ.
table Piece | text: Str {
  small     | "i"
  capital   | "P"
  sharp     | "ß"
  digraph   | "ǆ"
  digit     | "9"
  space     | " "
  quote     | `"`
  aside     | "("
  stop      | "."
}

fn joined(pieces: [Piece]) -> Text { pieces.map(piece => piece.text).join("") }

test "the first capital changes one letter at most, wherever the brackets are" (
  parts: [List<Piece>; 3],
) {
  (head, inside, tail) = (joined(parts[0]), joined(parts[1]), joined(parts[2]))
  whole = unicode.words("{head}{inside.trim()}a{tail}.").join(" ")
  told = sentences("{head}[{inside.trim()}a|zz]{tail}.")
  for sentence in [told[0], typing.parse_sentence(whole)] {
    (typed, printed) = (whole.char_list(), sentence.char_list())
    expect printed.size == typed.size
    changed = List.filled_by(typed.size, at => at).filter(at => printed[at] != typed[at])
    expect changed.size <= 1
    expect changed.all(at => unicode.lower_char(printed[at]) == typed[at])
  }
}
