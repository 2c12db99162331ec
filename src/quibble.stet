// Finds something for the sisters to correct in a memory that the user gave without brackets.
import random { Rng }
import unicode
import ./memory { Memory }

// Each begins with the words to look for, which always include their article.
const swaps: List<Text> = [
  "the ferry|a fishing boat|the mail boat",
  "a ferry|a fishing boat|a raft",
  "a boat|a canoe|a bathtub",
  "the bus|a yam lorry|Uncle’s taxi",
  "the train|the wrong train|a milk cart",
  "the car|the van|a borrowed hearse",
  "a goat|two goats|a small donkey",
  "the goat|two goats|the donkey",
  "a dog|three dogs|a piglet",
  "a crab|six crabs|a lobster",
  "a fish|an eel|an old boot",
  "a shell|a pearl|a bottle top",
  "a sandcastle|a sand palace|a sand goat",
  "the map|the tickets|the menu",
  "the tent|the boathouse|the wrong tent",
  "the beach|the pier|the rocks",
]

// One for each place in the story. Each is a sentence by itself, so it can follow any memory.
const afterthoughts: [Text; 3] = [
  "We [smiled|cheered|sulked].",
  "It was [fine|wonderful|dreadful].",
  "We still [talk|laugh|argue] about it.",
]

const prepositions: List<Text> = ["across", "at", "by", "for", "from", "in", "on", "to", "with"]

// With one of these in the sentence, "a goat" can't safely become "two goats".
const singular_words: List<Text> = ["is", "was", "has", "it", "its", "s", "he", "she", "him", "her"]

// Only a whole object is swapped, and so not "a goat" in "a goat herder", or the subject of a verb.
fn with_swap(words: Str, swap: Str) -> Text? {
  (known, _) = swap.cut('|')
  (before, some(after)) = words.cut_text(" {known}") else return none
  ends_there = after.is_empty() or prepositions.any(word => after.starts_with(" {word} "))
  if ends_there { "{before} [{swap}]{after}" } else { none }
}

fn depends_on_number(words: Str) -> Bool {
  lowered = unicode.lower(words)
  unicode
    .split_where(lowered, char => not unicode.is_letter(char))
    .any(word => singular_words.has(word))
}

// Reads the memory at this position in the story. If it doesn't say what's disputed, the sisters
// correct a thing that they know, or else leave it whole and dispute a sentence that follows it.
pub fn disputed(typed: Str, position: Int, edit rng: Rng) -> Memory {
  require 0 <= position < 3

  if typed.has('[') or typed.has(']') or typed.has('|') { return memory.parse(typed) }
  sentence = memory.parse_sentence(typed)
  (words, ending) = memory.split_ending(sentence)
  if not depends_on_number(words) {
    for swap in swaps {
      if with_swap(words, swap) is some(marked) { return memory.parse("{marked}{ending}") }
    }
  }

  // Cards are made again from their seeds. Without this draw, a seed that's already printed on one
  // would invent other names and memories.
  _ = rng.below(2)
  memory.parse("{sentence} {afterthoughts[position]}")
}
