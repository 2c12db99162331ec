// Measures words. The card is set in Times, whose widths its look-alikes on every system share.
import unicode

pub type Face = plain | bold_italic

// The widths of the characters from space to tilde, in thousandths of the type's size.
const plain_widths: [Int; 95] = [
  250, 333, 408, 500, 500, 833, 778, 180, 333, 333, 500, 564, 250, 333, 250, 278, 500, 500, 500,
  500, 500, 500, 500, 500, 500, 500, 278, 278, 564, 564, 564, 444, 921, 722, 667, 667, 722, 611,
  556, 722, 722, 333, 389, 722, 611, 889, 722, 722, 556, 722, 667, 556, 611, 722, 722, 944, 722,
  722, 611, 333, 278, 333, 469, 500, 333, 444, 500, 444, 500, 444, 333, 500, 500, 278, 278, 500,
  278, 778, 500, 500, 500, 500, 333, 389, 278, 500, 500, 722, 500, 500, 444, 480, 200, 480, 541,
]

const bold_italic_widths: [Int; 95] = [
  250, 389, 555, 500, 500, 833, 778, 278, 333, 333, 500, 570, 250, 333, 250, 278, 500, 500, 500,
  500, 500, 500, 500, 500, 500, 500, 333, 333, 570, 570, 570, 500, 832, 667, 667, 667, 722, 667,
  667, 722, 778, 389, 500, 667, 611, 889, 722, 722, 611, 722, 667, 556, 611, 722, 667, 889, 667,
  611, 611, 333, 278, 333, 570, 500, 333, 500, 500, 444, 500, 444, 333, 500, 556, 278, 278, 500,
  278, 778, 556, 500, 500, 500, 389, 389, 278, 556, 444, 667, 500, 444, 389, 348, 220, 348, 570,
]

// What's allowed for each column that a character would take in a terminal.
const column_width = 550

// Beyond Latin letters this is an estimate, and the SVG squeezes or stretches the words to match.
fn Face.char_width(self, char: Char) -> Int {
  match char {
    ' '..='~' if self is :plain => plain_widths[Int(char) - 32]
    ' '..='~' => bold_italic_widths[Int(char) - 32]
    '‘' | '’' => 333
    '—' | '…' => 1000
    _ if unicode.is_upper(char) => 750
    else => column_width * unicode.char_width(char)
  }
}

// A letter with its accents, or an emoji, which is one picture however many characters spell it.
fn Face.grapheme_width(self, grapheme: Str) -> Int {
  if unicode.display_width(grapheme) == 2 { return 2 * column_width }
  grapheme.char_list().sum(char => @char_width(char))
}

// Smaller type than this is hard to read.
pub const smallest_size = 26

// `size` is the height of the type, from which its other measures follow.
pub data Font { face: Face, size: Int }

pub fn Font.width(self, text: Str) -> Int {
  claim if @size >= 0 { result >= 0 }

  // Once it's decomposed, an accented letter is its base letter and a mark with no width.
  thousandths =
    unicode.graphemes(unicode.nfd(text)).list().sum(grapheme => @face.grapheme_width(grapheme))
  (thousandths * @size).ceil_div(1000)
}

// The largest font, up to this one, in which the text is no wider than `room`.
pub fn Font.shrunk_to_fit(self, text: Str, room: Int) -> Font {
  var font = self
  while font.width(text) > room { font.size -= 1 }
  font
}

// From the top of an "l" to the bottom of a "y".
pub fn Font.height(self) -> Int { (@size * 9).ceil_div(10) }

// Where the baseline goes, for a line that's centred at this height.
pub fn Font.baseline(self, middle: Int) -> Int { middle + @size / 4 }

test "words are measured letter by letter" {
  font = Font { face: :plain, size: 1000 }
  expect font.width("a goat") == 444 + 250 + 500 + 500 + 444 + 278
  expect font.width("Inès") == font.width("Ines")
  expect font.width("海") == 1100
  expect Font { face: :bold_italic, size: 40 }.width("Ama") == 78
}

test "a font shrinks only as far as it has to" {
  font = Font { face: :plain, size: 40 }
  expect font.shrunk_to_fit("no", 100) == font
  expect font.shrunk_to_fit("no", 25).size == 25
}

test "an emoji is one picture wide, however many characters spell it" {
  font = Font { face: each(Face.all), size: 1000 }
  emoji = each("👍🏾", "❤\u{fe0f}", "👨\u{200d}👩\u{200d}👧\u{200d}👦", "🇬🇭", "3\u{fe0f}\u{20e3}")
  expect font.width("a{emoji}b") == font.width("a🐐b")
}
