// Where everything goes on the card: the rows of memories, and below them the top sister's name,
// which leads to the round window with the thing that they all remember.
import unicode
import ./cross
import ./folding { Dispute, Sister, Spot }
import ./geometry { Rect }
import ./lettering { Font }
import ./rows { Patch, Rows }
import ./story { Story }
import ./wrap

// On the story arm, the agreed sentence is written on the sun.
pub const sun = Rect { left: 616, top: 382, right: 828, bottom: 594 }
const sun_padding = 10

pub const tag_area = Rect { left: 52, top: 450, right: 580, bottom: 586 }
pub const tag_padding = 24

// A window is a little smaller than the patches below it, in case a fold is slightly off.
const window_inset = 4

// The least paper that's left between a window and the edge of its flap.
const rim = 20

pub data Window { box: Rect, radius: Int }

pub data Line { text: Text, font: Font, middle: Int }

pub data Layout { story: Story, rows: Rows, sun_lines: List<Line>, name_fonts: [Font; 3] }

pub type TooLong = memories | row(Dispute) | agreed | name(Text)

pub fn TooLong.message(self, story: Story) -> Text {
  match self {
    :memories => "the memories are too long for the card, which holds about 300 letters "
      + "(added and invented sentences count)"
    :row(dispute) =>
      "memory {Int(dispute) + 1} has a version or a word that's too long for one row, "
        + "which holds about 60 letters"
    :agreed => "--agreed is too long for its small window, which holds about 60 letters: "
      + "long words need more room, and its longest is \"{longest_word(story.agreed)}\""
    :name(name) => "the name {name} is too long for its flap, which holds about 35 letters"
  }
}

// The marks around a word aren't part of it, unless they're all that it has.
fn longest_word(sentence: Str) -> Text {
  words = unicode.words(sentence).map(word => {
    bare = unicode.trim_where(word, char => unicode.is_punctuation_or_symbol(char))
    if bare.is_empty() { word } else { bare }
  })

  words.max_by(word => unicode.grapheme_count(word)) else panic("a sentence has words")
}

pub fn Layout.new(take story: Story) -> Layout {
  // Each name fits its tag, in type of 2.6 mm or more.
  claim if succeeds {
    every at in 0..3 {
      result.name_fonts[at].size >= 26
        and result.name_fonts[at].width(result.story.names[at]) + 2 * tag_padding
          <= tag_area.width()
    }
  }

  // The agreed sentence is in type of 2.2 mm or more, and stays 1 mm inside the round window.
  claim if succeeds {
    every line in result.sun_lines { line.font.size >= 22 and is_clear_of_the_cut(line) }
  }

  // However its lines break, they have all of it, in order, and nothing more.
  claim if succeeds { spells(result.sun_lines, result.story.agreed) }

  for dispute in Dispute.all {
    if rows.is_too_wide(story, dispute) { fail TooLong.row(dispute) }
  }

  arranged = rows.arrange(story) else fail TooLong.memories
  sun_lines = fit_in_sun(story.agreed, :at_spaces)
    else fit_in_sun(story.agreed, :after_hyphens_too)
    else fail TooLong.agreed
  name_fonts = [fit_name(story.names[0]), fit_name(story.names[1]), fit_name(story.names[2])]
  Layout { story, rows: arranged, sun_lines, name_fonts }
}

spec fn spells(lines: [Line], sentence: Str) -> Bool {
  wrap.spelled(lines.map(line => line.text)) == wrap.unspaced(sentence.bytes)
}

// Lengths are doubled here, so that halving a line's width or height rounds nothing off.
spec fn is_clear_of_the_cut(line: Line) -> Bool {
  across = line.font.width(line.text)
  down = (2 * line.middle - sun.top - sun.bottom).abs() + line.font.height()
  across * across + down * down <= (sun.width() - 20) * (sun.width() - 20)
}

fn fit_name(name: Str) -> Font {
  room = tag_area.width() - 2 * tag_padding
  font = Font { face: :bold_italic, size: 70 }.shrunk_to_fit(name, room)
  if font.size < lettering.smallest_size { fail TooLong.name(name) }
  font
}

fn is_inside_sun(line: Line) -> Bool {
  require line.font.size > 0
  claim if result { is_clear_of_the_cut(line) }

  across = line.font.width(line.text).ceil_div(2)
  down = (line.middle - sun.middle().y).abs() + line.font.height().ceil_div(2)
  radius = sun.width() / 2 - sun_padding
  across * across + down * down <= radius * radius
}

// Tries ever narrower lines in ever smaller type, until all their corners are inside the circle.
fn fit_in_sun(sentence: Str, breaks: wrap.Breaks) -> List<Line>? {
  claim if result is some(lines) {
    every line in lines { line.font.size >= 22 and is_clear_of_the_cut(line) }
  }

  claim if result is some(lines) { spells(lines, sentence) }

  ends = wrap.line_ends(sentence, breaks)
  for size in reverse 22..=38 {
    font = Font { face: :bold_italic, size }

    // Words that would cover more than the sun's whole square aren't worth wrapping.
    if font.width(sentence) * size > sun.width() * sun.height() { continue }
    for width in reverse sun.width() / 3..=sun.width() {
      texts = wrap.lines(sentence, ends, font, width)
      first = sun.middle().y - (texts.size - 1) * size / 2
      lines =
        List.filled_by(texts.size, at => Line { text: texts[at], font, middle: first + at * size })
      if lines.all(line => is_inside_sun(line)) { return lines }
    }
  }

  none
}

pub fn spot_of(patch: Patch) -> Spot {
  match patch.content {
    :linking(_) => :linking
    :detail(dispute) => :detail(dispute)
  }
}

spec fn are_apart(one: Rect, other: Rect) -> Bool {
  one.right < other.left
    or other.right < one.left
    or one.bottom < other.top
    or other.bottom < one.top
}

// Everything that's cut out of this sister's flap.
pub fn Layout.windows(self, sister: Sister) -> List<Window> {
  // She has the round window, a window over each patch that she leaves alone, and no others. Such a
  // window is only 0.4 mm inside its patch, where the words are 1.6 mm from each end.
  claim any window in result { window.box == sun and 2 * window.radius == sun.width() }
  claim every patch in @rows.patches {
    if sister.has_window(spot_of(patch), @story.pairing) {
      any window in result { window.box == patch.box.inset(4) }
    }
  }

  claim result.size
    == 1 + @rows.patches.count(patch => sister.has_window(spot_of(patch), @story.pairing))

  // A window that's clear of the edges and of every other window can't cut a piece loose.
  claim every window in result { window.box.is_within(cross.solid_area.inset(rim)) }
  claim every later in 0..result.size {
    every earlier in 0..later { are_apart(result[earlier].box, result[later].box) }
  }

  // Nor does it cut into her own words.
  claim every window in result {
    are_apart(window.box, tag_area) and every patch in @rows.patches {
      sister.has_window(spot_of(patch), @story.pairing) or are_apart(window.box, patch.box)
    }
  }

  var windows = List<Window>()
  for patch in @rows.patches {
    if sister.has_window(spot_of(patch), @story.pairing) {
      windows.push(Window { box: patch.box.inset(window_inset), radius: 8 })
    }
  }

  if sister.has_window(:agreed, @story.pairing) {
    windows.push(Window { box: sun, radius: sun.width() / 2 })
  }

  windows
}
