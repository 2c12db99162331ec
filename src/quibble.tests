fn as_the_younger_tells(typed: Str) -> Text {
  var rng = random.new(0)
  remembered = disputed(typed, 0, edit rng)
  remembered.sentence_with(remembered.versions.younger)
}

test "a thing that the sisters know is corrected" {
  expect as_the_younger_tells("we took the ferry to Gozo.") == "We took the mail boat to Gozo."
  expect as_the_younger_tells("We met a goat!") == "We met a small donkey!"
  for swap in swaps {
    versions = swap.split('|').list()
    expect as_the_younger_tells("We saw {versions[0]}.") == "We saw {versions[2]}."
  }
}

test "where a swap could break the grammar, they dispute a sentence of their own" {
  words = each("There was a goat", "We met a goat herder", "A goat bit us", "We saw a goatee")
  expect as_the_younger_tells("{words}.") == "{words}. We sulked."
}

test "each place has its own sentence, in the story's version and the two sisters'" (seed: u32) {
  (position, expected) = each(
    (0, ["We smiled.", "We cheered.", "We sulked."]),
    (1, ["It was fine.", "It was wonderful.", "It was dreadful."]),
    (2, ["We still talk about it.", "We still laugh about it.", "We still argue about it."]),
  )

  var rng = random.new(seed)
  remembered = disputed("We swam.", position, edit rng)
  memory.Versions { original, elder, younger } = remembered.versions
  expect [original, elder, younger].map(version => remembered.sentence_with(version))
    == expected.map(added => "We swam. {added}")
}

test "brackets are obeyed, and half-written ones are refused" {
  expect as_the_younger_tells("We [fed|met] a goat.") == "We met a goat."
  expect as_the_younger_tells(each("We fed|met a goat.", "We [fed a goat.")) fails :bad_brackets
  expect as_the_younger_tells("the ferry") fails :not_a_sentence
}

test "one thing doesn't become several where the sentence speaks of one" {
  typed = each(
    "We ate half a crab.",
    "Here comes a goat!",
    "We found a dog by itself.",
    "Sadly the beach at Busua wasn't open.",
    "We heard that a goat on the hill eats hats.",
  )

  expect as_the_younger_tells(typed) == "{typed} We sulked."
}
