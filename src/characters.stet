// The kinds of character that the rules about words speak of.
import unicode

pub fn is_letter_or_digit(char: Char) -> Bool { unicode.is_letter(char) or unicode.is_digit(char) }

// An accent isn't a letter. To count a letter and its accents as one, ask this of their grapheme.
pub fn has_letter_or_digit(text: Str) -> Bool { text.chars.any(char => is_letter_or_digit(char)) }

pub fn is_accent(char: Char) -> Bool { unicode.category(char) is :nonspacing_mark | :spacing_mark }

pub fn is_stop(char: Char) -> Bool { char is '.' | '!' | '?' | '…' }

pub fn is_straight_quote(char: Char) -> Bool { char is '"' | '\'' }

// Phones curl these marks, so they're made straight wherever words are looked for or compared.
pub fn straightened(text: Str) -> Text {
  text.replace("‘", "'").replace("’", "'").replace("“", `"`).replace("”", `"`)
}

// The lists below overlap, but each answers a different question. A mark that's added to one would
// change cards that have been printed, or what's refused.

// What may follow the stop that ends a sentence. A straight quote there can only be closing.
pub const marks_after_stop = "\"')’”»"

// What the first capital passes over. A straight quote there can only be opening.
pub const marks_before_capital = "\"'“‘„«("

// Punctuation that takes no space after it, none before it, and none on either side. This is about
// spacing, so it has signs such as £ and %. It has no straight quote, since in the middle of a
// sentence that may open or close.
pub const opening_marks = "(“‘«$£€"
pub const closing_marks = ")”’».,;:!?…%"
pub const joining_marks = "-–—/"

// What shows that somebody is being quoted, which a parenthesis doesn't. ’ is left out, since it's
// also the apostrophe, and so is ', which depends on what's before it.
pub const quotation_marks = "\"“”„‘«»"
