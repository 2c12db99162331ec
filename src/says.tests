import random
import unicode

const names: List<Text> = ["Mary Jane", "Efua", "ليلى"]

const memories: List<Text> = [
  "We took  the Ferry to Gozo at 5:30.",
  "We saw [a turtle|a hat] in Gozo.",
  "Papa lost his hat. We sang, and we sang.",
]

fn parsed(typed: Str, remembered: [Text] = memories) -> Correction {
  var rng = random.new(0), given = List<TypedMemory>()
  for position, text in remembered { given.push(typed_memory.parse(text, position, edit rng)) }
  parse(typed, names, given)
}

test "a correction has its sister, the story's spelling of the words, and her version" {
  typed = each("Mary Jane: the ferry|a raft", " mary\tJANE :THE  FERRY | a\u{a0} raft ")
  quote = Quote {
    dispute: :opening,
    head: "We took ",
    words: "the Ferry",
    tail: " to Gozo at 5:30.",
  }

  expect parsed(typed) == Correction { typed, sister: :eldest, quote, version: "a raft" }
}

test "only the first colon ends the name, which may be in any script" {
  correction = parsed("ليلى: 5:30|9:15")
  expect correction.sister == :youngest
  expect (correction.quote.words, correction.version) == ("5:30", "9:15")
}

test "any other form is refused" {
  expect parsed(
    each("", "Efua", "Efua hat|wig", "Efua: hat", "Efua: hat|wig|cap", "Efua|hat: wig")
  ) fails Problem.bad_form
  expect parsed(
    each("Efua: [hat|wig]", "Efua: hat|w[g", "Efua: hat|wig]")
  ) fails Problem.has_bracket
  expect parsed(each(": hat|wig", "Mary: hat|wig", "Ama: hat|wig")) fails Problem.unknown_name
  expect parsed(each("Efua: |wig", "Efua: hat| ", "Efua: hat|\u{200d}")) fails Problem.blank_part
  expect parsed("Efua: hat|w\u{7}g") fails typing.Problem.unprintable
}

test "a right-to-left letter after the colon is the first complaint" {
  expect parsed(
    each("Efua: hat|א", "Efua: א|wig", "Efua: [א", "Ama: hat|ب")
  ) fails typing.Problem.right_to_left
}

test "the words have to be found once in all the memories that have no brackets" {
  expect parsed("Efua: hat|wig").quote.dispute == :closing
  expect parsed("Efua: Gozo|Malta").quote.dispute == :opening
  expect parsed("Efua: {each("a turtle", "saw", "ferr", "5:30. Papa")}|x") fails Problem.not_found
  expect parsed("Efua: {each("sang", "We")}|x") fails Problem.found_twice
}

test "her version has to leave the memory its ending" {
  expect parsed("Efua: 5:30.|dawn!").version == "dawn!"
  expect parsed("Efua: 5:30.|dawn") fails Problem.lost_ending
}

// What comes before the words that she quotes.
table Head | text: Str     | ends_sentence: Bool {
  plain    | "We saw "     | false
  stop     | "We swam. "   | true
  shout    | "We swam! "   | true
  question | "Did we? "    | true
  title    | "We met Mr. " | true
  comma    | "We swam, "   | false
  ellipsis | "We swam… "   | false
  closed   | `"We swam." ` | false
  opened   | `We swam. "`  | false
  touching | "We swam."    | false
}

table Quoted | text: Str  | has_capital: Bool {
  small      | "the goat" | false
  capital    | "The goat" | true
  accented   | "Élise"    | true
  digraph    | "ǅuro"     | true
  in_marks   | "(“Jaws”)" | true
  brand      | "iPhones"  | false
  number     | "7 Goats"  | false
}

table Hers | text: Str   | opening: Str {
  small    | "a dog"     | "A dog"
  capital  | "Mum"       | "Mum"
  accented | "élan"      | "Élan"
  in_marks | "“a dog”"   | "“A dog”"
  brand    | "eBay"      | "eBay"
  number   | "2 dogs"    | "2 dogs"
  longer   | "no. a dog" | "No. a dog"
}

// How her version ends, what follows it in the memory, and how the two read together.
table Join   | hers: Str | tail: Str   | told: Str {
  plain      | ""        | "."         | "."
  both       | "."       | "."         | "."
  midway     | "."       | ". We ran." | ". We ran."
  her_dots   | "..."     | "."         | "..."
  our_dots   | "."       | "..."       | "..."
  shout      | "!"       | "."         | "!."
  question   | "."       | "?"         | ".?"
  more_words | "."       | " ran."     | ". ran."
}

test "her version gets a capital only where a sentence begins, and never doubles a full stop" {
  (head, quoted, hers, join) = (each(Head.all), each(Quoted.all), each(Hers.all), each(Join.all))

  // It's the memory's capital that counts, and not the one in the --says.
  correction = parsed("Efua: {unicode.lower(quoted.text)}|{hers.text}{join.hers}", [
    "{head.text}{quoted.text}{join.tail}",
  ])

  expected = if head.ends_sentence and quoted.has_capital { hers.opening } else { hers.text }
  expect "{correction.quote.head}{correction.version}{correction.quote.tail}"
    == "{head.text}{expected}{join.told}"
}

test "what's left without her full stop is tidied, and can't be blank" {
  expect parsed("Efua: hat|wig .").version == "wig"
  expect parsed("Efua: hat|.") fails Problem.blank_part
}

fn gathered(typed: [Str]) -> Corrections {
  var corrections = Corrections()
  for text in typed { corrections.add(parsed(text)) }
  corrections
}

test "two sisters may correct a memory, once each, and in the same words" {
  wig = "Efua: his hat|a wig"
  kite = "Mary Jane: HIS HAT|a kite"
  expect gathered([wig, "Efua: Gozo|Malta", kite]).of(:closing) == [parsed(wig), parsed(kite)]
  expect gathered([
    wig,
    each(wig, "efua: his hat|a cap", "Efua: Papa|Mum"),
  ]) fails Problem.second_time
  expect gathered([wig, kite, "ليلى: his hat|a cap"]) fails Problem.third_sister
  expect gathered([wig, "Mary Jane: {each("hat", "Papa")}|x"]) fails Problem.other_words
}

// The sisters who correct each memory, by their numbers, as in "02" for the first and the third.
fn corrected_by(sisters: [Str; 3]) -> Corrections {
  var corrections = Corrections()
  for at, dispute in Dispute.all {
    quote = Quote { dispute, head: "", words: "a", tail: "." }
    for digit in sisters[at].bytes {
      corrections.add(Correction {
        typed: "",
        sister: Sister.all[digit - '0'],
        quote,
        version: "b",
      })
    }
  }

  corrections
}

fn numbered(pairing: Pairing) -> List<Text> {
  Dispute.all.map(
    dispute => "{Int(pairing.pair(dispute).elder)}{Int(pairing.pair(dispute).younger)}"
  )
}

test "a memory passes over an earlier pair that a later memory needs" {
  expect numbered(corrected_by(["", "", ""]).pairing()) == ["01", "12", "02"]
  expect numbered(corrected_by(["", "", "10"]).pairing()) == ["12", "02", "01"]
  expect numbered(corrected_by(["", "0", "0"]).pairing()) == ["12", "01", "02"]
  expect numbered(corrected_by(["1", "1", "2"]).pairing()) == ["01", "12", "02"]
}

test "a clash names the two sisters, or the one" {
  expect corrected_by(["02", "", "20"]).pairing() fails Clash.two_memories(:outer_two)
  expect corrected_by(["01", "1", "12"]).pairing() fails Clash.all_three(:middle)
  expect corrected_by(["12", "12", "2"]).pairing() fails Clash.two_memories(:younger_two)
}

// Tries the pairs in rank for the first memory, and goes on to the next if the rest can't work.
fn earliest_pairs(sisters: [Str], free: [Text]) -> List<Text>? {
  first = sisters.first() else return []
  for pair in free {
    if not first.bytes.all(digit => pair.has(digit)) { continue }
    if earliest_pairs(sisters[1..], free.filter(other => other != pair)) is some(rest) {
      return [pair] + rest
    }
  }

  none
}

test "whoever corrects what, the pairs are the earliest that work" {
  choices = ["", "0", "1", "2", "01", "12", "02"]
  sisters = [each(choices), each(choices), each(choices)]
  corrections = corrected_by(sisters)
  match earliest_pairs(sisters, ["01", "12", "02"]) {
    some(pairs) => expect numbered(corrections.pairing()) == pairs
    none => expect corrections.pairing() fails Clash(_)
  }
}
