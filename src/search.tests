// The text once for each find, with brackets around it.
fn marked(text: Str, words: Str) -> List<Text> {
  whole_words(text, words).map(span => {
    "{text[..span.start]}[{text[span.start..span.end]}]{text[span.end..]}"
  })
}

test "words are found only where no letter or digit touches them" {
  expect marked("Papa lost that hat.", "hat") == ["Papa lost that [hat]."]
  expect marked("We slept in Papa's van.", "Papa") == ["We slept in [Papa]'s van."]
  expect marked("We left at 5:30 (or 15:30)", "5:30") == ["We left at [5:30] (or 15:30)"]
  expect marked("We swam.", "We swam.") == ["[We swam.]"]
  expect marked(each("Hats off.", "A hat2.", "An éhat.", "A hat海.", "A ٣hat."), "hat") == []
  expect marked("We slept in Papa's van.", each("'s van", "Papa'", ".")) == []
}

test "case is ignored, even where it changes a letter's size" {
  expect marked("Élise saw İzmir and THE SEA.", "the Sea") == ["Élise saw İzmir and [THE SEA]."]
  expect marked("Die Straße war lang.", "STRASSE") == ["Die [Straße] war lang."]
  expect marked("Ο Νίκος ήρθε.", "ΝΊΚΟΣ") == ["Ο [Νίκος] ήρθε."]
  expect marked("Élise swam.", "elise") == []
}

test "a letter isn't parted from its accents, nor an emoji from its skin tone" {
  expect marked("Adébáyọ̀ swam.", "adébáyọ̀") == ["[Adébáyọ̀] swam."]
  expect marked("Adébáyọ̀ swam.", "Adébáyọ") == []
  expect marked("Ẹ̀wà swam.", "wà") == []
  expect marked("We said 👍🏾.", "👍") == []
}

test "finds that overlap are counted separately" {
  expect marked("Ha ha ha!", "ha ha") == ["[Ha ha] ha!", "Ha [ha ha]!"]
}

table Piece | text: Str {
  small     | "a"
  capital   | "A"
  digit     | "7"
  space     | " "
  mark      | "'"
}

fn joined(pieces: [Piece]) -> Text { pieces.map(piece => piece.text).join("") }

fn is_touching(text: Str, at: Int) -> Bool {
  text.get(at) is some(byte) and (byte.is_letter() or byte.is_digit())
}

test "it finds what trying every place does" (pieces: List<Piece>, first: Piece, more: Piece?) {
  text = joined(pieces)
  words = first.text + (more?.text else "")
  var expected = List<Span>()
  for start in 0..text.size {
    end = start + words.size
    if end > text.size or is_touching(text, start - 1) or is_touching(text, end) { continue }
    if text[start..end].equals_no_case_ascii(words) { expected.push(Span { start, end }) }
  }

  expect whole_words(text, words) == expected
}

// Each straight mark becomes one of its three forms, by turns.
fn curled(text: Str, turn: u8) -> Text {
  var written = "", next = Int(turn)
  for char in text.chars {
    written.add(if char == '\'' { ["'", "‘", "’"][next % 3] } else { "{char}" })
    next += 1
  }

  written
}

test "it finds the same places however the marks are curled" (
  pieces: List<Piece>,
  first: Piece,
  more: Piece?,
  turns: (u8, u8),
) {
  text = joined(pieces)
  words = first.text + (more?.text else "")
  found = marked(curled(text, turns.0), curled(words, turns.1))
  expect found.map(one => one.replace("‘", "'").replace("’", "'")) == marked(text, words)
}
