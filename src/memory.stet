// Reads the words that people type: names, sentences, and memories with a disputed detail.
import unicode

pub table Problem | message: Str {
  blank           | "is blank"
  unprintable     | "has a character that can't be printed"
  not_a_sentence  | "has to be a whole sentence that ends with . or ! or ?"
  bad_brackets    | "needs one pair of brackets, as in: We met [a goat|two goats]."
  version_count   | "needs two or three versions in its brackets, with | between them"
  blank_version   | "has a blank version in its brackets"
  no_disagreement | "gives both sisters the same version"
}

// A disputed detail, as the story has it and as each of the two sisters corrects it.
pub data Versions { original: Text, elder: Text, younger: Text } where elder != younger

// A sentence or more. `before` and `after` may be empty, and have no spaces at their ends.
pub data Memory { before: Text, versions: Versions, after: Text }

pub fn Memory.sentence_with(self, version: Str) -> Text {
  before = if @before.is_empty() { "" } else { @before + " " }
  after = if @after.is_empty() { "" } else { " " + @after }
  before + version + after
}

const closing_quotes = "\"')’”»"

// Texts that a reader couldn't tell apart have the same key, and an invisible one has an empty key.
pub fn reading_key(text: Str) -> Text {
  var visible = ""
  for char in text.chars {
    if not unicode.is_default_ignorable(char) { visible.push_char(char) }
  }

  unicode.name_key(single_spaced(visible))
}

fn single_spaced(text: Str) -> Text { unicode.words(text).join(" ") }

// An accent with no letter under it takes up no room, so it would be squeezed out of sight.
fn is_invisible(text: Str) -> Bool {
  reading_key(text).chars.all(char => char == ' ' or unicode.char_width(char) == 0)
}

// Emoji and several scripts need these two, though they have no shape of their own.
fn is_joiner(char: Char) -> Bool { char is '\u{200c}' | '\u{200d}' }

pub fn parse_words(typed: Str) -> Text {
  text = unicode.nfc(single_spaced(typed))
  if not text.chars.all(char => unicode.is_printable(char) or is_joiner(char)) {
    fail Problem.unprintable
  }

  if is_invisible(text) { fail Problem.blank }
  if text.words().any(word => is_invisible(word)) { fail Problem.unprintable }
  text
}

fn capitalized(text: Str) -> Text {
  first = text.chars.first() else return ""
  "{unicode.title_char(first)}{text[first.utf8_size()..]}"
}

fn is_stop(char: Char) -> Bool { char is '.' | '!' | '?' | '…' }

fn is_closing_quote(char: Char) -> Bool { closing_quotes.chars.has(char) }

// Splits a sentence into its words and the punctuation that ends it.
pub fn split_ending(sentence: Str) -> (Str, Str) {
  (unquoted, _) = unicode.split_suffix_where(sentence, char => is_closing_quote(char))
  (words, stops) = unicode.split_suffix_where(unquoted, char => is_stop(char))
  if stops.is_empty() or words.is_blank() { fail Problem.not_a_sentence }
  (words, sentence[words.size..])
}

pub fn parse_sentence(typed: Str) -> Text {
  text = parse_words(typed)
  _ = split_ending(text)
  capitalized(text)
}

// Reads a sentence such as "We took [the ferry|a fishing boat|a raft] to the island." The first
// version is the story's, and the others are the sisters'. If there are only two, the elder sister
// sides with the story.
pub fn parse(typed: Str) -> Memory {
  text = parse_words(typed)
  if text.count("[") != 1 or text.count("]") != 1 { fail Problem.bad_brackets }
  (head, some(rest)) = text.cut('[') else fail Problem.bad_brackets
  (inside, some(tail)) = rest.cut(']') else fail Problem.bad_brackets
  choices = inside.split('|').map(choice => choice.trim())
  if choices.any(choice => is_invisible(choice)) { fail Problem.blank_version }
  match choices {
    [original, younger] => assemble(head, [original, original, younger], tail)
    [original, elder, younger] => assemble(head, [original, elder, younger], tail)
    else => fail Problem.version_count
  }
}

// Whatever touches the detail, such as a comma, becomes part of each version, so that it isn't left
// on a patch by itself.
fn assemble(head: Str, choices: [Str; 3], tail: Str) -> Memory {
  (before, prefix) = unicode.split_suffix_where(head, char => char != ' ')
  (suffix, after) = unicode.split_prefix_where(tail, char => char != ' ')
  versions = choices.map(choice => {
    version = "{prefix}{choice}{suffix}"
    if before.is_empty() { capitalized(version) } else { version }
  })

  original = versions[0]
  elder = versions[1]
  younger = versions[2]
  if reading_key(elder) == reading_key(younger) { fail Problem.no_disagreement }
  memory = Memory {
    before: capitalized(before.trim()),
    versions: Versions { original, elder, younger },
    after: after.trim(),
  }

  for version in versions { _ = split_ending(memory.sentence_with(version)) }
  memory
}
