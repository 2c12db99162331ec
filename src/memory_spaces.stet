// What becomes of a space that's just inside a bracket, or beside a |.
part of memory

// A space is kept unless it's next to punctuation that takes none. It's lost, rather than dropped,
// if two words may run together without it.
type Space = absent | kept | dropped | lost

fn Space.text(self) -> Str {
  if self is :kept { " " } else { "" }
}

fn begins_with_mark(text: Str, marks: Str) -> Bool {
  text.chars.first() is some(first) and marks.chars.has(first)
}

// A mark with a letter or a digit after it may begin a word, as in "’til" or "-5", or carry one on,
// as in "’ll" or "-day". Only a possessive is sure to carry one on.
fn may_begin_word(text: Str) -> Bool {
  mark = unicode.graphemes(text).first() else return false
  if mark is not "'" | "’" | `"` | "-" { return false }
  next = unicode.graphemes(text).get(1) else return false
  is_possessive = mark is "'" | "’"
    and next == "s"
    and not has_letter_or_digit(unicode.graphemes(text).get(2) else "")
  has_letter_or_digit(next) and not is_possessive
}

// The space at the start of a choice.
fn Surroundings.space_before(self, choice: Str) -> Space {
  if not choice.starts_with(" ") { return :absent }

  // There's a space outside the bracket too, or else this begins the memory.
  if @prefix.is_empty() { return :dropped }

  takes_none = begins_with_mark(choice.trim(), closing_marks)
    or @prefix.chars.all(char => opening_marks.chars.has(char) or is_straight_quote(char))
    or joining_marks.chars.any(mark => @prefix.ends_with("{mark}"))
  if not takes_none { return :kept }
  following = "{choice.trim()}{@space_after(choice).text()}{@suffix}"
  if may_begin_word(following) { :lost } else { :dropped }
}

// The space at the end of a choice.
fn Surroundings.space_after(self, choice: Str) -> Space {
  if not choice.ends_with(" ") { return :absent }

  // There's a space outside the bracket too, or else this ends the memory.
  if @suffix.is_empty() { return :dropped }

  // A straight quote opens a quotation if it's double and has letters after it. 's doesn't.
  is_opening = @suffix.starts_with(`"`) and @suffix.chars.any(char => unicode.is_letter(char))
  takes_none = not is_opening and begins_with_mark(@suffix, "{closing_marks}{joining_marks}\"'")
  if not takes_none { return :kept }
  if may_begin_word(@suffix) { :lost } else { :dropped }
}

// Refuses the spaces in `inside`, which is all that's between the brackets, if one would be lost or
// it's unclear whether one is meant.
fn Surroundings.check_spaces(self, inside: Str) {
  var keeps_one = false
  for choice in inside.split('|') {
    spaces = [@space_before(choice), @space_after(choice)]
    if spaces.has(:lost) { fail Problem.lost_space }
    if spaces.has(:kept) { keeps_one = true }
  }

  // In "un[happy | kind]" the spaces only set off the bar, but in "a goat[. | and a cow.]" one of
  // them parts two words.
  may_be_padding = inside.contains(" | ") and inside == inside.trim()
  if may_be_padding and keeps_one { fail Problem.unclear_spaces }
}
