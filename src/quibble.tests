fn as_the_younger_tells(typed: Str) -> Text {
  var rng = random.new(0)
  remembered = disputed(typed, 0, edit rng)
  remembered.sentence_with(remembered.versions.younger)
}

test "a thing that the sisters know is corrected" {
  expect as_the_younger_tells("we took the ferry to Gozo.") == "We took the mail boat to Gozo."
  expect as_the_younger_tells("We met a goat!") == "We met a small donkey!"
  for swap in swaps {
    versions = swap.split('|').list()
    expect as_the_younger_tells("We saw {versions[0]}.") == "We saw {versions[2]}."
  }
}

test "where a swap could break the grammar, they argue about when it happened" {
  words = each("There was a goat", "We met a goat herder", "A goat bit us", "We saw a goatee")
  told = as_the_younger_tells("{words}.")
  expect told == "{words} a day late." or told == "{words} after dark."
}

test "every occasion makes a dispute" {
  for occasion in occasions[each(0..3)] {
    expect memory.parse("We swam [{occasion}].").before == "We swam"
  }
}

test "brackets are obeyed, and half-written ones are refused" {
  expect as_the_younger_tells("We [fed|met] a goat.") == "We met a goat."
  expect as_the_younger_tells(each("We fed|met a goat.", "We [fed a goat.")) fails :bad_brackets
  expect as_the_younger_tells("the ferry") fails :not_a_sentence
}
