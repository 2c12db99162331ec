import random
import unicode/wrapping
import ./stock { Given }

fn layout_of(given: Given, seed: u32 = 0) -> Layout {
  var rng = random.new(seed)
  Layout(stock.complete(given, edit rng))
}

test "each flap has the round window, and one for the dispute she stays out of" (
  seed: u32,
  pairing: folding.Pairing,
) {
  layout = Layout(Story { ..layout_of(Given {}, seed).story, pairing })
  windows = Sister.all.map(sister => layout.windows(sister))
  expect windows.all(own => own.size == 2 and own[1].box == sun)
  expect Set.of(windows.map(own => own[0].box)).size == 3
  expect layout.sun_lines.map(line => line.text).join(" ") == layout.story.agreed
}

test "the agreed sentence is wrapped to the circle" {
  lines = layout_of(Given { agreed: "The water was so warm." }).sun_lines
  expect lines.map(line => line.text) == ["The", "water was", "so warm."]
  long = "We all remember how very warm the water was that night."
  expect layout_of(Given { agreed: long }).sun_lines.map(line => line.text).join(" ") == long
}

// None of these is too wide for the round window by itself.
table Word | text: Str {
  short    | "on"
  plain    | "super"
  wide     | "Mare"
  long     | "Newcastle"
  accented | "Adébáyọ̀"
  quoted   | "“Jaws”"
  aside    | "(2)"
}

table Link | text: Str {
  space    | " "
  hyphen   | "-"
  typeset  | "\u{2010}"
  double   | "--"
  dash     | " - "
  minus    | " -"
}

type Chain = List<(Link, Word)> where it.size <= 12

fn chained(first: Word, rest: Chain) -> Text {
  first.text + rest.map(((link, word)) => link.text + word.text).join("") + "."
}

// What's left of the sentence after this line, which has to end at a space or after a hyphen.
fn after_line(sentence: Str, line: Str) -> Text {
  rest = sentence.strip_prefix(line) else panic("{line} isn't next in {sentence}")
  expect line != "" and line == line.trim()
  if rest.is_empty() or rest.starts_with(" ") { return rest.trim_prefix(" ") }
  expect line.ends_with("-") or line.ends_with("\u{2010}")
  expect not " {line}".ends_with(" -") and not rest.starts_with("-")
  rest
}

// Forty characters are well within the 60 that a refusal speaks of.
fn check_fit(agreed: Str) {
  layout = layout_of(Given { agreed }) catch too_long {
    expect too_long is :agreed and agreed.char_count() > 40
    return
  }

  var unread: Text = agreed
  for line in layout.sun_lines { unread = after_line(unread, line.text) }
  expect unread == ""
}

test "short words fit however they're linked, and the window shows all of them in order" (
  first: Word,
  rest: Chain,
) {
  check_fit(chained(first, rest))
}

test "one word fits when it's linked to itself for as much as 40 characters" {
  (word, link) = (each(Word.all), each(Link.all))
  chains = List.filled_by(13, count => chained(word, List.filled(count, (link, word))))
  for agreed in chains.filter(chain => chain.char_count() <= 40) { check_fit(agreed) }
}

// The largest type, and then the widest lines, in which the sentence fits if it breaks at spaces.
fn broken_at_spaces(sentence: Str) -> List<Line>? {
  for size in reverse 22..=38 {
    font = Font { face: :bold_italic, size }
    for width in reverse 70..=212 {
      texts = wrapping.at_spaces(sentence, F64(width), word => F64(font.width(word)))
      top = 488 - (texts.size - 1) * size / 2
      lines =
        List.filled_by(texts.size, at => Line { text: texts[at], font, middle: top + at * size })
      if lines.all(line => is_inside_sun(line)) { return lines }
    }
  }

  none
}

test "a sentence that fits without breaking after a hyphen isn't broken there" (
  first: Word,
  rest: Chain,
) {
  agreed = chained(first, rest)
  expected = broken_at_spaces(agreed) else return
  expect layout_of(Given { agreed }).sun_lines == expected
}

test "a long name is set smaller, and its sisters' names aren't" {
  name = "Oluwafunmilayo Adébáyọ̀-Williams"
  fonts = layout_of(Given { names: [name] }).name_fonts
  expect fonts[1].size == 70 and fonts[2].size == 70
  expect fonts[0].size < 70 and fonts[0].width(name) <= tag_area.width() - 2 * tag_padding
}

test "what can't fit is refused" {
  long = "Very ".repeat(20) + "long."
  expect layout_of(Given { agreed: long }) fails TooLong.agreed
  expect layout_of(Given { names: ["Ama", long] }) fails TooLong.name(_)
}
