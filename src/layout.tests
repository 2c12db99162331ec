import random
import ./stock { Given }

fn layout_of(given: Given, seed: u32 = 0) -> Layout {
  var rng = random.new(seed)
  Layout(stock.complete(given, edit rng))
}

test "each flap has the round window, and one for the dispute she stays out of" (
  seed: u32,
  pairing: folding.Pairing,
) {
  layout = Layout(Story { ..layout_of(Given {}, seed).story, pairing })
  windows = Sister.all.map(sister => layout.windows(sister))
  expect windows.all(own => own.size == 2 and own[1].box == sun)
  expect Set.of(windows.map(own => own[0].box)).size == 3
  expect layout.sun_lines.map(line => line.text).join(" ") == layout.story.agreed
}

test "the agreed sentence is wrapped to the circle" {
  lines = layout_of(Given { agreed: "The water was so warm." }).sun_lines
  expect lines.map(line => line.text) == ["The", "water was", "so warm."]
  long = "We all remember how very warm the water was that night."
  expect layout_of(Given { agreed: long }).sun_lines.map(line => line.text).join(" ") == long
}

test "a long name is set smaller, and its sisters' names aren't" {
  name = "Oluwafunmilayo Adébáyọ̀-Williams"
  fonts = layout_of(Given { names: [name] }).name_fonts
  expect fonts[1].size == 70 and fonts[2].size == 70
  expect fonts[0].size < 70 and fonts[0].width(name) <= tag_area.width() - 2 * tag_padding
}

test "what can't fit is refused" {
  long = "Very ".repeat(20) + "long."
  expect layout_of(Given { agreed: long }) fails TooLong.agreed
  expect layout_of(Given { names: ["Ama", long] }) fails TooLong.name(_)
}
