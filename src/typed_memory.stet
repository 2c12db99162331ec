// The way in for every memory that the user gives, with or without brackets.
import random { Rng }
import ./memory { Memory }
import ./quibble
import ./typing

// `plain` is what a --says may quote from: the user's own words, with their spaces tidied but no
// first capital or added sentence. A memory with brackets has none.
pub data TypedMemory { memory: Memory, plain: Text? }

// Brackets that are only half written count too, so that they're refused as such.
fn has_brackets(typed: Str) -> Bool { typed.has('[') or typed.has(']') or typed.has('|') }

// Reads the memory at this position in the story.
pub fn parse(typed: Str, position: Int, edit rng: Rng) -> TypedMemory {
  require 0 <= position < 3
  claim if succeeds { not typing.has_right_to_left_letter(typed) }

  if has_brackets(typed) {
    return TypedMemory { memory: memory.parse(typed), plain: none }
  }

  plain = typing.parse_uncapitalized(typed)
  TypedMemory { memory: quibble.disputed(typing.capitalized(plain), position, edit rng), plain }
}
