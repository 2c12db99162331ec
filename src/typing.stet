// Checks, tidies and compares whatever people type, be it a name, a sentence or part of one.
import unicode
import ./characters

pub table Problem | message: Str {
  blank           | "is blank"
  unprintable     | "has a character that can't be printed"
  right_to_left   | "has right-to-left letters, which would read backward on the card"
  extra_version   | "can have only one version"
  not_a_sentence  | "has to be a whole sentence that ends with . or ! or ?"
}

// Texts that a reader couldn't tell apart have the same key, and an invisible one has an empty key.
pub fn reading_key(text: Str) -> Text {
  var visible = ""
  for char in text.chars {
    if not unicode.is_default_ignorable(char) { visible.push_char(char) }
  }

  unicode.name_key(characters.straightened(single_spaced(visible)))
}

fn single_spaced(text: Str) -> Text { unicode.words(text).join(" ") }

// An accent with no letter under it takes up no room, so it would be squeezed out of sight.
pub fn is_invisible(text: Str) -> Bool {
  text.chars.all(
    char => char == ' ' or unicode.is_default_ignorable(char) or unicode.char_width(char) == 0
  )
}

// Emoji and several scripts need these two, though they have no shape of their own.
fn is_joiner(char: Char) -> Bool { char is '\u{200c}' | '\u{200d}' }

pub fn parse_words(typed: Str) -> Text {
  text = unicode.nfc(single_spaced(typed))
  if not text.chars.all(char => unicode.is_printable(char) or is_joiner(char)) {
    fail Problem.unprintable
  }

  if is_invisible(text) { fail Problem.blank }
  if text.words().any(word => is_invisible(word)) { fail Problem.unprintable }
  text
}

// Unicode keeps these ranges for scripts that run from right to left, including any that it adds.
fn is_right_to_left_letter(char: Char) -> Bool {
  is_in_range = match char {
    '\u{590}'..='\u{8ff}' | '\u{fb1d}'..='\u{fdff}' | '\u{fe70}'..='\u{feff}' => true
    '\u{10800}'..='\u{10fff}' | '\u{1e800}'..='\u{1efff}' => true
    else => false
  }

  is_in_range and unicode.is_letter(char)
}

pub fn has_right_to_left_letter(text: Str) -> Bool {
  text.chars.any(char => is_right_to_left_letter(char))
}

// A sentence's patches run from left to right. This is checked first, since mending anything else
// wouldn't help. A name is never split into patches, so it may be in any script.
pub fn check_direction(typed: Str) {
  if has_right_to_left_letter(typed) { fail Problem.right_to_left }
}

fn split_before_capital(text: Str) -> (Str, Str) {
  unicode.split_prefix_where(text, char => characters.marks_before_capital.chars.has(char))
}

pub fn has_first_capital(text: Str) -> Bool {
  split_before_capital(text).1.chars.first() is some(first)
    and unicode.category(first) is :uppercase_letter | :titlecase_letter
}

// A word whose second letter is a capital, such as "iPhones", is spelled that way on purpose.
pub fn capitalized(text: Str) -> Text {
  (marks, words) = split_before_capital(text)
  first = words.chars.first() else return text
  second = unicode.graphemes(words).get(1) else ""
  if second.chars.any(char => unicode.is_upper(char)) { return text }
  "{marks}{unicode.title_char(first)}{words[first.utf8_size()..]}"
}

// Splits a sentence into its words and the punctuation that ends it.
pub fn split_ending(sentence: Str) -> (Str, Str) {
  (stopped, _) =
    unicode.split_suffix_where(sentence, char => characters.marks_after_stop.chars.has(char))
  (words, stops) = unicode.split_suffix_where(stopped, char => characters.is_stop(char))
  if stops.is_empty() or words.is_blank() { fail Problem.not_a_sentence }
  (words, sentence[words.size..])
}

// Checks that this is a whole sentence in one version, and tidies its spaces.
pub fn parse_uncapitalized(typed: Str) -> Text {
  check_direction(typed)
  if typed.has('|') { fail Problem.extra_version }
  text = parse_words(typed)
  _ = split_ending(text)
  text
}

// Reads a sentence that nobody disputes.
pub fn parse_sentence(typed: Str) -> Text { capitalized(parse_uncapitalized(typed)) }
