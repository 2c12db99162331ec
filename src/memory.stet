// A memory with one disputed detail, and how it's read from a sentence with brackets.
import unicode
import ./characters { closing_marks, has_letter_or_digit, joining_marks, opening_marks }
import ./typing { capitalized, reading_key }

pub table Problem | message: Str {
  bad_brackets    | "needs one pair of brackets, as in: We met [a goat|two goats]."
  version_count   | "needs two or three versions in its brackets, with | between them"
  blank_version   | "has a blank version in its brackets"
  unclear_spaces  | "has a word that touches its brackets, so it can't have spaces all around a |"
  lost_space      | "would lose a space that's inside its brackets: move the space outside, or remove it"
  no_disagreement | "gives both sisters the same version"
}

// A disputed detail, as the story has it and as each of the two sisters corrects it.
pub data Versions { original: Text, elder: Text, younger: Text } where elder != younger

// A sentence or more. `before` and `after` may be empty, and have no spaces at their ends.
pub data Memory { before: Text, versions: Versions, after: Text }

pub fn Memory.sentence_with(self, version: Str) -> Text {
  before = if @before.is_empty() { "" } else { @before + " " }
  after = if @after.is_empty() { "" } else { " " + @after }
  before + version + after
}

// Reads a sentence such as "We took [the ferry|a fishing boat|a raft] to the island." The first
// version is the story's, and the others are the sisters'. If there are only two, the elder sister
// sides with the story.
pub fn parse(typed: Str) -> Memory {
  typing.check_direction(typed)
  text = typing.parse_words(typed)
  if text.count("[") != 1 or text.count("]") != 1 { fail Problem.bad_brackets }
  (head, some(rest)) = text.cut('[') else fail Problem.bad_brackets
  (inside, some(tail)) = rest.cut(']') else fail Problem.bad_brackets
  choices = inside.split('|').list()
  if choices.any(choice => typing.is_invisible(choice)) { fail Problem.blank_version }

  // In "un[happy | kind]" the spaces only set off the bar, but in "a goat[. | and a cow.]" one of
  // them parts two words.
  is_padded = inside.contains(" | ") and inside == inside.trim()
  match choices {
    [original, younger] => assemble(head, [original, original, younger], tail, is_padded)
    [original, elder, younger] => assemble(head, [original, elder, younger], tail, is_padded)
    else => fail Problem.version_count
  }
}

fn begins_with_mark(text: Str, marks: Str) -> Bool {
  text.chars.first() is some(first) and marks.chars.has(first)
}

// A space between a version and what touches its brackets is kept, unless it's next to punctuation
// that takes none.
fn space_before(prefix: Str, choice: Str) -> Str {
  if not choice.starts_with(" ") or begins_with_mark(choice.trim(), closing_marks) { return "" }
  is_opening =
    prefix.chars.all(char => opening_marks.chars.has(char) or characters.is_straight_quote(char))
  is_joining = joining_marks.chars.any(mark => prefix.ends_with("{mark}"))
  if is_opening or is_joining { "" } else { " " }
}

fn space_after(choice: Str, suffix: Str) -> Str {
  if not choice.ends_with(" ") or suffix.is_empty() { return "" }

  // A straight quote opens a quotation if it's double and has letters after it. 's doesn't.
  if suffix.starts_with(`"`) and suffix.chars.any(char => unicode.is_letter(char)) { return " " }
  if begins_with_mark(suffix, "{closing_marks}{joining_marks}\"'") { "" } else { " " }
}

// A mark with a letter or a digit after it may begin a word, as in "’til" or "-5", or carry one on,
// as in "’ll" or "-day". Only a possessive is sure to carry one on.
fn may_begin_word(text: Str) -> Bool {
  shown = unicode.graphemes(text).list()
  [mark, next, ..] = shown else return false
  is_possessive =
    mark is "'" | "’" and next == "s" and not has_letter_or_digit(shown.get(2) else "")
  mark is "'" | "’" | `"` | "-" and has_letter_or_digit(next) and not is_possessive
}

// With no prefix, the version already has a space before it, or begins the memory.
fn loses_a_space(prefix: Str, choice: Str, suffix: Str) -> Bool {
  right = space_after(choice, suffix)
  if choice.ends_with(" ") and right == "" and may_begin_word(suffix) { return true }
  choice.starts_with(" ")
    and prefix != ""
    and space_before(prefix, choice) == ""
    and may_begin_word("{choice.trim()}{right}{suffix}")
}

// Whatever touches the brackets, such as a comma, becomes part of each version, so that it isn't
// left on a patch by itself.
pub fn on_patch(head: Str, choice: Str, tail: Str) -> Text {
  (before, prefix) = unicode.split_suffix_where(head, char => char != ' ')
  (suffix, _) = unicode.split_prefix_where(tail, char => char != ' ')
  left = space_before(prefix, choice)
  right = space_after(choice, suffix)
  version = "{prefix}{left}{choice.trim()}{right}{suffix}"
  if before.is_empty() { capitalized(version) } else { version }
}

// The choices are the story's, the elder sister's and the younger's.
pub fn assemble(head: Str, choices: [Str; 3], tail: Str, is_padded: Bool = false) -> Memory {
  claim if succeeds {
    result.versions.original == on_patch(head, choices[0], tail)
      and result.versions.elder == on_patch(head, choices[1], tail)
      and result.versions.younger == on_patch(head, choices[2], tail)
  }

  (before, prefix) = unicode.split_suffix_where(head, char => char != ' ')
  (suffix, after) = unicode.split_prefix_where(tail, char => char != ' ')
  if choices.any(choice => loses_a_space(prefix, choice, suffix)) { fail Problem.lost_space }
  keeps_a_space =
    choices.any(choice => space_before(prefix, choice) != "" or space_after(choice, suffix) != "")
  if is_padded and keeps_a_space { fail Problem.unclear_spaces }
  original = on_patch(head, choices[0], tail)
  elder = on_patch(head, choices[1], tail)
  younger = on_patch(head, choices[2], tail)
  if reading_key(elder) == reading_key(younger) { fail Problem.no_disagreement }
  memory = Memory {
    before: capitalized(before.trim()),
    versions: Versions { original, elder, younger },
    after: after.trim(),
  }

  for version in [original, elder, younger] {
    _ = typing.split_ending(memory.sentence_with(version))
  }

  memory
}
