// A memory with one disputed detail, and how it's read from a sentence with brackets.
part memory_spaces

import unicode
import ./characters {
  closing_marks, has_letter_or_digit, is_straight_quote, joining_marks, opening_marks,
}
import ./typing { capitalized, reading_key }

pub table Problem | message: Str {
  bad_brackets    | "needs one pair of brackets, as in: We met [a goat|two goats]."
  version_count   | "needs two or three versions in its brackets, with | between them"
  blank_version   | "has a blank version in its brackets"
  unclear_spaces  | "has a word that touches its brackets, so it can't have spaces all around a |"
  lost_space      | "would lose a space that's inside its brackets: move the space outside, or remove it"
  no_disagreement | "gives both sisters the same version"
}

// A disputed detail, as the story has it and as each of the two sisters corrects it.
pub data Versions { original: Text, elder: Text, younger: Text } where elder != younger

// A sentence or more. `before` and `after` may be empty, and have no spaces at their ends.
pub data Memory { before: Text, versions: Versions, after: Text }

pub fn Memory.sentence_with(self, version: Str) -> Text {
  before = if @before.is_empty() { "" } else { @before + " " }
  after = if @after.is_empty() { "" } else { " " + @after }
  before + version + after
}

// Reads a sentence such as "We took [the ferry|a fishing boat|a raft] to the island." The first
// version is the story's, and the others are the sisters'. If there are only two, the elder sister
// sides with the story.
pub fn parse(typed: Str) -> Memory {
  typing.check_direction(typed)
  text = typing.parse_words(typed)
  if text.count("[") != 1 or text.count("]") != 1 { fail Problem.bad_brackets }
  (head, some(rest)) = text.cut('[') else fail Problem.bad_brackets
  (inside, some(tail)) = rest.cut(']') else fail Problem.bad_brackets
  choices = inside.split('|').list()
  if choices.any(choice => typing.is_invisible(choice)) { fail Problem.blank_version }
  three = match choices {
    [original, younger] => [original, original, younger]
    [original, elder, younger] => [original, elder, younger]
    else => fail Problem.version_count
  }

  Surroundings(head, tail).check_spaces(inside)
  assemble(head, three, tail)
}

// What's outside the brackets. `prefix` and `suffix` are the word or marks that touch them, and
// `before` and `after` are the rest. Any of these may be empty.
data Surroundings { before: Str, prefix: Str, suffix: Str, after: Str }

fn Surroundings.new(head: Str, tail: Str) -> Surroundings {
  (before, prefix) = unicode.split_suffix_where(head, char => char != ' ')
  (suffix, after) = unicode.split_prefix_where(tail, char => char != ' ')
  Surroundings { before, prefix, suffix, after }
}

// Whatever touches the brackets, such as a comma, becomes part of each version, so that it isn't
// left on a patch by itself.
fn Surroundings.version(self, choice: Str) -> Text {
  (left, right) = (@space_before(choice), @space_after(choice))
  joined = "{@prefix}{left.text()}{choice.trim()}{right.text()}{@suffix}"
  if @before.is_empty() { capitalized(joined) } else { joined }
}

pub spec fn on_patch(head: Str, choice: Str, tail: Str) -> Text {
  Surroundings(head, tail).version(choice)
}

// The choices are the story's, the elder sister's and the younger's.
pub fn assemble(head: Str, choices: [Str; 3], tail: Str) -> Memory {
  claim if succeeds {
    result.versions.original == on_patch(head, choices[0], tail)
      and result.versions.elder == on_patch(head, choices[1], tail)
      and result.versions.younger == on_patch(head, choices[2], tail)
  }

  around = Surroundings(head, tail)
  original = around.version(choices[0])
  elder = around.version(choices[1])
  younger = around.version(choices[2])
  if reading_key(elder) == reading_key(younger) { fail Problem.no_disagreement }
  memory = Memory {
    before: capitalized(around.before.trim()),
    versions: Versions { original, elder, younger },
    after: around.after.trim(),
  }

  for version in [original, elder, younger] {
    _ = typing.split_ending(memory.sentence_with(version))
  }

  memory
}
