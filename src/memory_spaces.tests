test "a space just inside the brackets still parts two words" {
  expect sentences("We met a goat[.| and a cow.]")[2] == "We met a goat and a cow."
  expect sentences("We met [a few |two ]goats.")[2] == "We met two goats."
  expect sentences(`Dad said "no."[ We ran.| "Yes," we said.]`)[2]
    == `Dad said "no." "Yes," we said.`
}

test "a space isn't kept next to punctuation that takes none" {
  expect sentences(`We lost ("[ Dad | Mum ]'s") hat.`)[2] == `We lost ("Mum's") hat.`
  expect sentences(`We said "[no | yes]", twice.`)[2] == `We said "yes", twice.`
  expect sentences("It was sea-[green | blue]—nearly.")[2] == "It was sea-blue—nearly."
  expect sentences("It cost £[5 | 10].")[2] == "It cost £10."
  expect sentences("We swam[. | , and sank.]")[2] == "We swam, and sank."
}

test "part of a word can be disputed, unless it's unclear whether a space is meant" {
  expect sentences("We were un[happy|kind].")[2] == "We were unkind."
  expect parse(
    each("We were un[happy | kind].", "We met a goat[. | and a cow.]", "We met [one | two]goats.")
  ) fails :unclear_spaces
}

table Word | text: Str {
  plain    | "goat"
  number   | "12"
  accented | "élise’s"
  comma    | "swam,"
  sentence | "Yes!"
  quoted   | `"no"`
  aside    | "(twice)"
  sign     | "&"
  emoji    | "🐐"
}

type Words = List<Word> where it.size <= 2

// Where the space between a detail and the word next to it is typed.
type Gap = outside | inside | both

fn Gap.outer(self) -> Str {
  if self is :inside { "" } else { " " }
}

fn Gap.inner(self) -> Str {
  if self is :outside { "" } else { " " }
}

fn phrase(first: Str, rest: Words) -> Text { ([first] + rest.map(word => word.text)).join(" ") }

test "the words stay apart, whichever side of a bracket their space is on" (
  start: Words,
  details: [Word; 2],
  end: Word,
  left: Gap,
  right: Gap,
) {
  head = phrase("We", start)
  tail = "{end.text} again."
  versions = [details[0].text, "all {details[1].text}"]
  inside = versions.map(version => "{left.inner()}{version}{right.inner()}").join("|")
  told = sentences("{head}{left.outer()}[{inside}]{right.outer()}{tail}")
  expect told[1..] == versions.map(version => "{head} {version} {tail}")
}

table Stem | text: Str {
  letters  | "til"
  with_s   | "salem"
  capital  | "S"
  digits   | "90s"
  s_digit  | "s4"
  accented | "élan"
  on_an_s  | "s\u{331}"
  caseless | "海"
}

// The _ is a word that begins with a mark, and the ~ is the space before it.
const spaces_inside_brackets: List<Text> = [
  "We saw[~_| it] again.",
  "We saw[ it|~_] again.",
  "We saw[ it| them|~_] again.",
  "We [saw~|met~]_ again.",
  "We [saw~|met|did]_ again.",
  "We [met|did|saw~]_ again.",
]

test "a space before a word that begins with a mark is kept, or else the memory is refused" {
  word = each("'", "’", `"`, "-", "‘", "“", "(") + each(Stem.all).text
  typed = each(spaces_inside_brackets).replace("_", word)
  told = sentences(typed.replace("~", " ")) catch Problem(problem) {
    expect problem.message.contains("move the space outside")

    // Either of those remedies works.
    expect sentences(typed.replace("~", "")).has("We saw{word} again.")
    expect sentences("We [saw|met] {word} again.").has("We saw {word} again.")
    return
  }

  expect told.has("We saw {word} again.")
}

test "a space that would be dropped before such a word is refused, whatever would drop it" {
  expect parse(
    each(
      "We had a [ three | four ]-day trip.",
      "We saw ([ 'Jaws' | it ]).",
      "It was sea-[ 'green' | blue ].",
      "We danced[ ’| un]til dawn.",
      `We read [ one | two ]"99".`,
    )
  ) fails :lost_space
}

test "a space is still kept, or dropped, where no words would run together" {
  (typed, told) = each(
    ("We danced[ all night| 'til dawn].", "We danced 'til dawn."),
    ("It was[ warm| -5].", "It was -5."),
    (`We [read |lost ]"Emma".`, `We lost "Emma".`),
    (`We read [ one | two ]"9s".`, `We read two "9s".`),
    ("We [saw |loved ]‘Jaws’.", "We loved ‘Jaws’."),
    ("We danced [ all night | ’til dawn ].", "We danced ’til dawn."),
    ("We [ saw | loved ] 'Jaws'.", "We loved 'Jaws'."),
    ("[ It was | ’Twas ] cold.", "’Twas cold."),
    ("We lost [ Papa | Mum ]’s hat.", "We lost Mum’s hat."),
    ("It was [ Papa | Mum ]'s.", "It was Mum's."),
    ("We lost Papa[ again| ’s hat].", "We lost Papa’s hat."),
    ("We lost the [ boys | twins ]' hats.", "We lost the twins' hats."),
    ("We liked [ pre | post ]- and midwar art.", "We liked post- and midwar art."),
  )

  expect sentences(typed)[2] == told
}
