test "every stock memory is a sentence, which both sisters correct" {
  for remembered in memories_for(each(Dispute.all)) {
    versions = remembered.versions
    expect Set.of([versions.original, versions.elder, versions.younger]).size == 3
  }

  for sentence in agreements { expect typing.parse_sentence(sentence) == sentence }
}

test "what the user gave is kept, and isn't invented again" (seed: u32) {
  goat = memory.parse("We met [a goat|a cow].")
  var rng = random.new(seed)
  told = complete(Given { names: ["AMA", "Esi"], memories: [goat], agreed: "We swam." }, edit rng)
  expect told.names[..2] == ["AMA", "Esi"] and told.names[2] != "Ama" and told.names[2] != "Esi"
  expect told.memories[0] == goat and told.memories[1].versions.original != "a goat."
  expect told.agreed == "We swam."
}

test "an invented holiday has three different sisters" (seed: u32) {
  var rng = random.new(seed)
  expect Set.of(complete(Given {}, edit rng).names).size == 3
}
