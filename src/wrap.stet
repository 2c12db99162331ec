// Breaks a sentence into lines, for the round window.
import unicode
import ./characters
import ./lettering { Font }

// Where a line may end.
pub type Breaks = at_spaces | after_hyphens_too

// A line may not end at a dash or a slash, so this is narrower than `characters.joining_marks`.
fn is_hyphen(char: Char) -> Bool { char is '-' | '\u{2010}' }

// Returns each offset at which a line may end, after any space, and last the sentence's own end.
// A hyphen that begins a word, as in "-5", stays with it, and two hyphens stay together.
pub fn line_ends(sentence: Str, breaks: Breaks) -> List<Size> {
  var ends = List<Size>(), previous = Char(' '), is_word_begun = false
  for (at, char) in unicode.char_indices(sentence) {
    is_after_hyphen = is_word_begun
      and is_hyphen(previous)
      and char != ' '
      and not is_hyphen(char)
      and unicode.char_width(char) > 0
    if (at > 0 and previous == ' ') or (is_after_hyphen and breaks is :after_hyphens_too) {
      ends.push(at)
    }

    is_word_begun = char != ' ' and (is_word_begun or characters.is_letter_or_digit(char))
    previous = char
  }

  ends + [sentence.size]
}

// What a reader meets, leaving out the spaces, since a line's end can stand for one.
pub spec fn unspaced(text: [u8]) -> [u8] { text.filter(byte => byte != ' ') }

pub spec fn spelled(lines: [Text]) -> [u8] { lines.flat_map(line => unspaced(line.bytes)) }

// Puts as much on each line as fits in `room`. A piece that's wider has a line to itself.
pub fn lines(sentence: Str, ends: [Size], font: Font, room: Int) -> List<Text> {
  claim spelled(result) == unspaced(sentence.bytes)

  space = font.width(" ")
  var lines = List<Text>(), line_start = 0, piece_start = 0, used = 0
  for end in ends {
    invariant 0 <= line_start <= piece_start <= sentence.size
    invariant spelled(lines) == unspaced(sentence.bytes[..line_start])

    piece = sentence[piece_start..end]
    width = font.width(piece.trim_suffix(" "))
    if piece_start > line_start and used + width > room {
      lines.push(sentence[line_start..piece_start].trim_suffix(" "))
      line_start = piece_start
      used = 0
    }

    used += if piece.ends_with(" ") { width + space } else { width }
    piece_start = end
  }

  lines.push(sentence[line_start..])
  lines
}
