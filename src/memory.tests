// The sentence as the story, the elder sister and the younger sister tell it.
fn sentences(typed: Str) -> List<Text> {
  memory = parse(typed)
  Versions { original, elder, younger } = memory.versions
  [memory.sentence_with(original), memory.sentence_with(elder), memory.sentence_with(younger)]
}

test "three versions are the story's and the two sisters'" {
  expect sentences("We took [the ferry|a fishing boat|a raft] home.")
    == ["We took the ferry home.", "We took a fishing boat home.", "We took a raft home."]
}

test "with two versions, the elder sister sides with the story" {
  expect sentences("We met [a goat|two goats].")
    == ["We met a goat.", "We met a goat.", "We met two goats."]
}

test "whatever touches the brackets goes on the patch" {
  expect parse("We lost (“[Dad|Mum]’s”) hat.") == Memory {
    before: "We lost",
    versions: Versions { original: "(“Dad’s”)", elder: "(“Dad’s”)", younger: "(“Mum’s”)" },
    after: "hat.",
  }
}

test "spaces are tidied, and a sentence begins with a capital" {
  expect sentences(" we \t met [ a goat | two\ngoats ]. ")[2] == "We met two goats."
  expect sentences("[a goat|élise|the dog] ate it!")
    == ["A goat ate it!", "Élise ate it!", "The dog ate it!"]
  expect typing.parse_sentence("we all said “again!”") == "We all said “again!”"
}

test "a space just inside the brackets still parts two words" {
  expect sentences("We met a goat[.| and a cow.]")[2] == "We met a goat and a cow."
  expect sentences("We met [a few |two ]goats.")[2] == "We met two goats."
  expect sentences(`Dad said "no."[ We ran.| "Yes," we said.]`)[2]
    == `Dad said "no." "Yes," we said.`
}

test "a space isn't kept next to punctuation that takes none" {
  expect sentences(`We lost ("[ Dad | Mum ]'s") hat.`)[2] == `We lost ("Mum's") hat.`
  expect sentences(`We said "[no | yes]", twice.`)[2] == `We said "yes", twice.`
  expect sentences("It was sea-[green | blue]—nearly.")[2] == "It was sea-blue—nearly."
  expect sentences("It cost £[5 | 10].")[2] == "It cost £10."
  expect sentences("We swam[. | , and sank.]")[2] == "We swam, and sank."
}

test "part of a word can be disputed, unless it's unclear whether a space is meant" {
  expect sentences("We were un[happy|kind].")[2] == "We were unkind."
  expect parse(
    each("We were un[happy | kind].", "We met a goat[. | and a cow.]", "We met [one | two]goats.")
  ) fails :unclear_spaces
}

test "what wouldn't read as two different sentences is refused" {
  expect parse(each("", " ", "\u{200d}")) fails :blank
  expect parse("We met [a\u{7}|b].") fails :unprintable
  expect parse(each("We met [a|b]", "We met [a.|b]", "[.|!]")) fails :not_a_sentence
  expect parse(each("We [a|b] [c|d].", "We ]a|b[.", "We [a|b.")) fails :bad_brackets
  expect parse(each("We met [a].", "We met [a|b|c|d].")) fails :version_count
  expect parse(each("We met [a|].", "We met [a|\u{200d}].")) fails :blank_version
  expect parse(each("We met [a|A].", "We met [a|b|b\u{200d}].")) fails :no_disagreement
  expect typing.parse_sentence(each("the ferry", "...")) fails :not_a_sentence
}

test "the story's version and each sister's all have to end the sentence" {
  expect parse(
    each("We [ran|hid.|sat.]", "We [ran.|hid|sat.]", "We [ran.|hid.|sat]")
  ) fails :not_a_sentence
  expect sentences("We [ran.|hid!|sat?]") == ["We ran.", "We hid!", "We sat?"]
}

test "what would be drawn with no width is refused" {
  nothing = each("\u{301}", "\u{345}", "\u{200d}", "\u{200c}\u{300}")
  expect typing.parse_words(nothing) fails :blank
  expect parse("We met [a|{nothing}] there.") fails :blank_version
  expect parse("We met [a|b] {nothing} there.") fails :unprintable
  expect typing.parse_sentence("We {nothing} swam.") fails :unprintable
}

table Token | text: Str {
  word      | "goat"
  other     | "ɛß"
  space     | " "
  open      | "["
  bar       | "|"
  close     | "]"
  stop      | "."
  quote     | "”"
}

test "any text is either read or refused" (head: List<Token>, tail: List<Token>) {
  typed = "{head.map(token => token.text).join("")}[a|b]{tail.map(token => token.text).join("")}"
  told = sentences(typed) catch _ { return }
  expect told[1] != told[2]
  expect told.all(sentence => sentence == unicode.words(sentence).join(" "))
}

table Word | text: Str {
  plain    | "goat"
  number   | "12"
  accented | "élise’s"
  comma    | "swam,"
  sentence | "Yes!"
  quoted   | `"no"`
  aside    | "(twice)"
  sign     | "&"
  emoji    | "🐐"
}

type Words = List<Word> where it.size <= 2

// Where the space between a detail and the word next to it is typed.
type Gap = outside | inside | both

fn Gap.outer(self) -> Str {
  if self is :inside { "" } else { " " }
}

fn Gap.inner(self) -> Str {
  if self is :outside { "" } else { " " }
}

fn phrase(first: Str, rest: Words) -> Text { ([first] + rest.map(word => word.text)).join(" ") }

test "the words stay apart, whichever side of a bracket their space is on" (
  start: Words,
  details: [Word; 2],
  end: Word,
  left: Gap,
  right: Gap,
) {
  head = phrase("We", start)
  tail = "{end.text} again."
  versions = [details[0].text, "all {details[1].text}"]
  inside = versions.map(version => "{left.inner()}{version}{right.inner()}").join("|")
  told = sentences("{head}{left.outer()}[{inside}]{right.outer()}{tail}")
  expect told[1..] == versions.map(version => "{head} {version} {tail}")
}

table Stem | text: Str {
  letters  | "til"
  with_s   | "salem"
  capital  | "S"
  digits   | "90s"
  s_digit  | "s4"
  accented | "élan"
  on_an_s  | "s\u{331}"
  caseless | "海"
}

// The _ is a word that begins with a mark, and the ~ is the space before it.
const spaces_inside_brackets: List<Text> = [
  "We saw[~_| it] again.",
  "We saw[ it|~_] again.",
  "We saw[ it| them|~_] again.",
  "We [saw~|met~]_ again.",
  "We [saw~|met|did]_ again.",
  "We [met|did|saw~]_ again.",
]

test "a space before a word that begins with a mark is kept, or else the memory is refused" {
  word = each("'", "’", `"`, "-", "‘", "“", "(") + each(Stem.all).text
  typed = each(spaces_inside_brackets).replace("_", word)
  told = sentences(typed.replace("~", " ")) catch Problem(problem) {
    expect problem.message.contains("move the space outside")

    // Either of those remedies works.
    expect sentences(typed.replace("~", "")).has("We saw{word} again.")
    expect sentences("We [saw|met] {word} again.").has("We saw {word} again.")
    return
  }

  expect told.has("We saw {word} again.")
}

test "a space that would be dropped before such a word is refused, whatever would drop it" {
  expect parse(
    each(
      "We had a [ three | four ]-day trip.",
      "We saw ([ 'Jaws' | it ]).",
      "It was sea-[ 'green' | blue ].",
      "We danced[ ’| un]til dawn.",
      `We read [ one | two ]"99".`,
    )
  ) fails :lost_space
}

test "a space is still kept, or dropped, where no words would run together" {
  (typed, told) = each(
    ("We danced[ all night| 'til dawn].", "We danced 'til dawn."),
    ("It was[ warm| -5].", "It was -5."),
    (`We [read |lost ]"Emma".`, `We lost "Emma".`),
    (`We read [ one | two ]"9s".`, `We read two "9s".`),
    ("We [saw |loved ]‘Jaws’.", "We loved ‘Jaws’."),
    ("We danced [ all night | ’til dawn ].", "We danced ’til dawn."),
    ("We [ saw | loved ] 'Jaws'.", "We loved 'Jaws'."),
    ("[ It was | ’Twas ] cold.", "’Twas cold."),
    ("We lost [ Papa | Mum ]’s hat.", "We lost Mum’s hat."),
    ("It was [ Papa | Mum ]'s.", "It was Mum's."),
    ("We lost Papa[ again| ’s hat].", "We lost Papa’s hat."),
    ("We lost the [ boys | twins ]' hats.", "We lost the twins' hats."),
    ("We liked [ pre | post ]- and midwar art.", "We liked post- and midwar art."),
  )

  expect sentences(typed)[2] == told
}

table Opener | text: Str {
  double     | `"`
  single     | "'"
  curly      | "“"
  curly_one  | "‘"
  low        | "„"
  angled     | "«"
  aside      | "("
}

table FirstWord | typed: Str | told: Str {
  plain         | "we"       | "We"
  one_letter    | "a B&B"    | "A B&B"
  capital       | "We"       | "We"
  accented      | "élise"    | "Élise"
  greek         | "είδαμε"   | "Είδαμε"
  two_accents   | "ẹ̀wà"      | "Ẹ̀wà"
  late_capital  | "deShawn"  | "DeShawn"
  brand         | "iPhones"  | "iPhones"
  foreign_brand | "eÉcole"   | "eÉcole"
  accent_brand  | "ẹ̀Bay"     | "ẹ̀Bay"
  number        | "90s"      | "90s"
  ellipsis      | "…and"     | "…and"
  other_mark    | "¿qué"     | "¿qué"
  apostrophe    | "’twas"    | "’twas"
  caseless      | "海a"      | "海a"
}

type Openers = List<Opener> where it.size <= 3

test "a sentence and each version of a memory get the same first capital" (
  openers: Openers,
  word: FirstWord,
  other: FirstWord,
) {
  marks = openers.map(opener => opener.text).join("")
  expect typing.parse_sentence("{marks}{word.typed} ran. (we hid.)")
    == "{marks}{word.told} ran. (we hid.)"
  expect sentences("{marks}{word.typed} [ran|hid].")[1..]
    == ["{marks}{word.told} ran.", "{marks}{word.told} hid."]
  for typed in [
    "{marks}[{word.typed} ran|{other.typed} hid].",
    "[{marks}{word.typed} ran|{marks}{other.typed} hid].",
  ] {
    expect sentences(typed)[1..] == ["{marks}{word.told} ran.", "{marks}{other.told} hid."]
  }
}

// The capital of ß is two letters, and that of ǆ is ǅ.
table Piece | text: Str {
  small     | "i"
  capital   | "P"
  sharp     | "ß"
  digraph   | "ǆ"
  digit     | "9"
  space     | " "
  quote     | `"`
  aside     | "("
  stop      | "."
}

fn joined(pieces: [Piece]) -> Text { pieces.map(piece => piece.text).join("") }

test "the first capital changes one letter at most, wherever the brackets are" (
  parts: [List<Piece>; 3],
) {
  (head, inside, tail) = (joined(parts[0]), joined(parts[1]), joined(parts[2]))
  whole = unicode.words("{head}{inside.trim()}a{tail}.").join(" ")
  told = sentences("{head}[{inside.trim()}a|zz]{tail}.")
  for sentence in [told[0], typing.parse_sentence(whole)] {
    (typed, printed) = (whole.char_list(), sentence.char_list())
    expect printed.size == typed.size
    changed = List.filled_by(typed.size, at => at).filter(at => printed[at] != typed[at])
    expect changed.size <= 1
    expect changed.all(at => unicode.lower_char(printed[at]) == typed[at])
  }
}
