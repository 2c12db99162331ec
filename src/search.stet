// Looks in a memory for the words that a sister quotes from it.
import unicode
import ./characters

// A stretch of a text, in bytes.
pub data Span { start: Size, end: Size }

fn folded(text: Str) -> Text {
  characters.straightened(unicode.fold_full(unicode.nfd(text)))
}

// Every place where the text has these words, in any case and with straight or curly marks, and no
// letter or digit touches either end. The places may overlap.
pub fn whole_words(text: Str, words: Str) -> List<Span> {
  // Folding can change a letter's size, so each place where the words could start or end is kept
  // by its offset in the folded text, with its offset in the text itself.
  var starts = Map<Int, Size>(), ends = Map<Int, Size>()
  var folded_text = "", offset = 0, is_after_word = false
  for grapheme in unicode.graphemes(text) {
    if not is_after_word { starts[folded_text.size] = offset }
    is_after_word = characters.has_letter_or_digit(grapheme)
    if not is_after_word { ends[folded_text.size] = offset }
    folded_text.add(folded(grapheme))
    offset += grapheme.size
  }

  ends[folded_text.size] = text.size
  wanted = folded(words)
  var found = List<Span>()
  for at, start in starts {
    end = ends.get(at + wanted.size) else continue
    if folded_text[at..].starts_with(wanted) { found.push(Span { start, end }) }
  }

  found
}
