// Finds something for the sisters to correct in a memory that the user gave without brackets.
import random { Rng }
import unicode
import ./characters { is_accent, is_letter_or_digit, quotation_marks }
import ./memory { Memory }
import ./typing

// Each begins with the words to look for, which always include their article.
const swaps: List<Text> = [
  "the ferry|a fishing boat|the mail boat",
  "a ferry|a fishing boat|a raft",
  "a boat|a canoe|a bathtub",
  "the bus|a yam lorry|Uncle’s taxi",
  "the train|the wrong train|a milk cart",
  "the car|the van|a borrowed hearse",
  "a goat|two goats|a small donkey",
  "the goat|two goats|the donkey",
  "a dog|three dogs|a piglet",
  "a crab|six crabs|a lobster",
  "a fish|an eel|an old boot",
  "a shell|a pearl|a bottle top",
  "a sandcastle|a sand palace|a sand goat",
  "the map|the tickets|the menu",
  "the tent|the boathouse|the wrong tent",
  "the beach|the pier|the rocks",
]

// One for each place in the story. Each is a sentence by itself, so it can follow any memory.
const afterthoughts: [Text; 3] = [
  "We [smiled|cheered|sulked].",
  "It was [fine|wonderful|dreadful].",
  "We still [talk|laugh|argue] about it.",
]

const prepositions: List<Text> = ["across", "at", "by", "for", "from", "in", "on", "to", "with"]

const determiners: List<Text> = ["a", "an", "the", "my", "our", "their", "some", "two", "three"]

// With one of these in the sentence, nothing is corrected.
const singular_words: List<Text> = ["is", "was", "has", "it", "its", "s", "he", "she", "him", "her"]

// These stop "a goat" from becoming "two goats": anywhere in the sentence, just before the thing,
// and after it. An apostrophe ends a word here, so "wasn't" is "wasn".
const singular_verbs: List<Text> = ["isn", "wasn", "hasn", "does", "doesn"]
const singular_lead_ins: List<Text> = ["half", "many", "quite", "rather", "such", "what"]
const singular_pronouns: List<Text> = ["itself", "himself", "herself", "his", "hers", "one"]

// Unlike `is_in_word` below, this ends a word at anything but a letter, to lay bare the s of
// "Papa's".
fn words_of(text: Str) -> List<Str> {
  unicode.split_where(text, char => not unicode.is_letter(char)).filter(word => word != "")
}

fn is_among(word: Str, list: [Text]) -> Bool { list.has(unicode.lower(word)) }

// The verbs that agree with one thing are those that end in s, such as "eats". A word that only
// looks like one costs no more than a correction.
fn may_be_singular_verb(words: [Str], at: Int) -> Bool {
  word = words[at]
  is_noun = word != unicode.lower(word)
    or (at > 0 and (is_among(words[at - 1], determiners) or is_among(words[at - 1], prepositions)))
  word.ends_with("s") and not word.ends_with("ss") and word != "us" and word != "as" and not is_noun
}

// Says whether the grammar may need just one thing between these words.
fn needs_one(before: [Str], after: [Str]) -> Bool {
  if (before + after).any(word => is_among(word, singular_verbs)) { return true }
  if before.last() is some(last) and is_among(last, singular_lead_ins) { return true }
  for at, word in after {
    if is_among(word, singular_pronouns) or may_be_singular_verb(after, at) { return true }
  }

  // Its verb may also come first, as in "Here comes a goat" or "There seems to be a goat".
  has_there = before.any(word => is_among(word, ["there"]))
  for at in 0..before.size {
    if (has_there or at == before.size - 1) and may_be_singular_verb(before, at) { return true }
  }

  false
}

// A known thing's first mention in a memory, with the words on either side of it.
data Mention { before: Str, known: Str, corrections: Str, after: Str }

fn first_mention(words: Str, swap: Str) -> Mention? {
  (known, some(corrections)) = swap.cut('|') else panic("a swap has corrections")
  (before, some(after)) = words.cut_text(" {known}") else return none
  Mention { before, known, corrections, after }
}

// Only a whole thing is swapped, and so not "a goat" in "a goat herder".
fn Mention.ends_phrase(self) -> Bool {
  @after.is_empty() or prepositions.any(word => @after.starts_with(" {word} "))
}

fn Mention.has_unwanted_plural(self) -> Bool {
  has_plural = @corrections.split('|').any(correction => correction.ends_with("s"))
  has_plural and needs_one(words_of(@before), words_of(@after))
}

// "Didn't" is one word, and "drive-in" isn't the word "in".
fn is_in_word(char: Char) -> Bool {
  is_letter_or_digit(char) or is_accent(char) or char is '-' | '\'' | '’'
}

// After a preposition or "We met", a thing stands by itself. Anywhere else it may be the end of a
// longer phrase, as in "Billy the goat" or "so big a crab".
fn Mention.has_lead_in(self) -> Bool {
  (earlier, last) = unicode.split_suffix_where(@before, char => is_in_word(char))
  if is_among(last, prepositions) { return true }
  (_, subject) = unicode.split_prefix_where(earlier, char => not is_letter_or_digit(char))
  subject is "We " | "I " and characters.has_letter_or_digit(last)
}

// A straight ' is an apostrophe if it follows a letter or a digit, which may have accents on it.
fn has_quotation_mark(text: Str) -> Bool {
  var is_after_word = false
  for char in text.chars {
    if quotation_marks.chars.has(char) or (char == '\'' and not is_after_word) { return true }
    if not is_accent(char) { is_after_word = is_letter_or_digit(char) }
  }

  false
}

// A mention may be corrected, or else it fails one of the four conditions that README.md lists
// under "Known things". These are in the order of that list.
type Verdict = correctable | runs_on | unwanted_plural | no_lead_in | near_quotation

// Returns each known thing that's mentioned, in the order of `swaps`, with the first condition that
// it fails. `words` are the sentence without its ending.
fn judge(sentence: Str, words: Str) -> List<(Mention, Verdict)> {
  // This part of the second condition is about the whole memory, so nothing need be looked for.
  if words_of(words).any(word => is_among(word, singular_words)) { return [] }
  mentions = swaps.filter_map(swap => first_mention(words, swap))
  is_quoting = not mentions.is_empty() and has_quotation_mark(sentence)
  mentions.map(mention => {
    if not mention.ends_phrase() { return (mention, :runs_on) }
    if mention.has_unwanted_plural() { return (mention, :unwanted_plural) }
    if not mention.has_lead_in() { return (mention, :no_lead_in) }
    if is_quoting { return (mention, :near_quotation) }
    (mention, :correctable)
  })
}

// Seeds are printed on cards, and what each invents depends on one draw that's thrown away. It's
// made for a memory without brackets in which no known thing meets the first two conditions. So
// it's made for "It rained." and "There was a goat.", but not for "We met Billy the goat.", though
// all three are kept whole. This has to stay true of exactly those memories, whatever is corrected.
fn needs_spare_draw(judged: [(Mention, Verdict)]) -> Bool {
  judged.all(((_, verdict)) => verdict is :runs_on | :unwanted_plural)
}

// The sisters correct a thing that they know in this sentence, or else leave it whole and dispute
// one that follows it. `position` is the memory's place in the story.
pub fn disputed(sentence: Str, position: Int, edit rng: Rng) -> Memory {
  require 0 <= position < 3

  (words, ending) = typing.split_ending(sentence)
  judged = judge(sentence, words)
  if needs_spare_draw(judged) { _ = rng.below(2) }
  for (mention, verdict) in judged {
    if verdict is not :correctable { continue }
    Mention { before, known, corrections, after } = mention
    return memory.parse("{before} [{known}|{corrections}]{after}{ending}")
  }

  memory.parse("{sentence} {afterthoughts[position]}")
}
