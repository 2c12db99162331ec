const names: List<Text> = ["Mary Jane", "Efua", "ليلى"]

const memories: List<Text> = [
  "We took  the Ferry to Gozo at 5:30.",
  "We saw [a turtle|a hat] in Gozo.",
  "Papa lost his hat. We sang, and we sang.",
]

fn parsed(typed: Str) -> Correction { parse(typed, names, memories) }

test "a correction has its sister, the story's spelling of the words, and her version" {
  typed = each("Mary Jane: the ferry|a raft", " mary\tJANE :THE  FERRY | a\u{a0} raft ")
  quote = Quote {
    dispute: :opening,
    head: "We took ",
    words: "the Ferry",
    tail: " to Gozo at 5:30.",
  }

  expect parsed(typed) == Correction { typed, sister: :eldest, quote, version: "a raft" }
}

test "only the first colon ends the name, which may be in any script" {
  correction = parsed("ليلى: 5:30|9:15")
  expect correction.sister == :youngest
  expect (correction.quote.words, correction.version) == ("5:30", "9:15")
}

test "any other form is refused" {
  expect parsed(
    each("", "Efua", "Efua hat|wig", "Efua: hat", "Efua: hat|wig|cap", "Efua|hat: wig")
  ) fails Problem.bad_form
  expect parsed(
    each("Efua: [hat|wig]", "Efua: hat|w[g", "Efua: hat|wig]")
  ) fails Problem.has_bracket
  expect parsed(each(": hat|wig", "Mary: hat|wig", "Ama: hat|wig")) fails Problem.unknown_name
  expect parsed(each("Efua: |wig", "Efua: hat| ", "Efua: hat|\u{200d}")) fails Problem.blank_part
  expect parsed("Efua: hat|w\u{7}g") fails memory.Problem.unprintable
}

test "a right-to-left letter after the colon is the first complaint" {
  expect parsed(
    each("Efua: hat|א", "Efua: א|wig", "Efua: [א", "Ama: hat|ب")
  ) fails memory.Problem.right_to_left
}

test "the words have to be found once in all the memories that have no brackets" {
  expect parsed("Efua: hat|wig").quote.dispute == :closing
  expect parsed("Efua: Gozo|Malta").quote.dispute == :opening
  expect parsed("Efua: {each("a turtle", "saw", "ferr", "5:30. Papa")}|x") fails Problem.not_found
  expect parsed("Efua: {each("sang", "We")}|x") fails Problem.found_twice
}

test "her version has to leave the memory its ending" {
  expect parsed("Efua: 5:30.|dawn!").version == "dawn!"
  expect parsed("Efua: 5:30.|dawn") fails Problem.lost_ending
}

fn gathered(typed: [Str]) -> Corrections {
  var corrections = Corrections()
  for text in typed { corrections.add(parsed(text)) }
  corrections
}

test "two sisters may correct a memory, once each, and in the same words" {
  wig = "Efua: his hat|a wig"
  kite = "Mary Jane: HIS HAT|a kite"
  expect gathered([wig, "Efua: Gozo|Malta", kite]).of(:closing) == [parsed(wig), parsed(kite)]
  expect gathered([
    wig,
    each(wig, "efua: his hat|a cap", "Efua: Papa|Mum"),
  ]) fails Problem.second_time
  expect gathered([wig, kite, "ليلى: his hat|a cap"]) fails Problem.third_sister
  expect gathered([wig, "Mary Jane: {each("hat", "Papa")}|x"]) fails Problem.other_words
}
