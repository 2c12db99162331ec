// A memory without brackets is kept whole, unless the sisters correct a known thing in it.
import server/scenarios
import ../main { Command, bare, tellings, with_tool }

test "a memory is kept whole, and its place picks the sentence that follows" with scenarios {
  rain = "It rained all week."
  snack = "On Sunday we ate kelewele at midnight."
  lost = `Dad asked, "Are we lost?"`
  with_tool(() => {
    expect Command { memories: [rain, snack, lost], seed: each(1, 77) }.run() == tellings(
      ["{rain} We cheered.", "{snack} It was wonderful.", "{lost} We still laugh about it."],
      ["{rain} We sulked.", "{snack} It was dreadful.", "{lost} We still argue about it."],
    )
  })
}

test "a kept memory is only tidied, and may be a quotation or several sentences" with scenarios {
  quote = "Mum said “never again.”"
  treat = "We had ice cream every morning!"
  chase = "A goat ate my sandal. Papa chased it."
  command = Command { memories: [quote, "we had  ice cream every morning!", chase] }
  with_tool(() => {
    expect command.run() == tellings(
      ["{quote} We cheered.", "{treat} It was wonderful.", "{chase} We still laugh about it."],
      ["{quote} We sulked.", "{treat} It was dreadful.", "{chase} We still argue about it."],
    )
  })
}

// None of these is a thing that the sisters correct, though some come close.
table Phrase | text: Str {
  plain      | "it rained"
  timed      | "at midnight"
  near_miss  | "a goat herder"
  longer     | "a goatee"
  quoting    | `Dad said, "no`
  aside      | "(R&R)"
  accented   | "élise’s"
  stop       | "Yes!"
}

table Ending | text: Str {
  stop       | "."
  stops      | "?!"
  ellipsis   | "…"
  spaced     | " !"
  quote      | `?"`
  quotes     | ".’”"
  aside      | ".)"
}

type Phrases = List<Phrase> where it.size <= 3
data Typed { phrases: Phrases, ending: Ending }

fn Typed.after(self, opening: Str) -> Text {
  ([opening] + @phrases.map(phrase => phrase.text)).join(" ") + @ending.text
}

test "every telling has my memories word for word" (typed: [Typed; 3], seed: u32) with scenarios {
  memories: List<Text> = [typed[0].after("First"), typed[1].after("Next"), typed[2].after("Last")]
  with_tool(() => {
    printed = Command { memories, seed }.run().stdout
    told = printed.lines().filter(line => line.starts_with(" "))
    expect told.size == 6
    for telling in told { expect memories.all(whole => telling.contains(" {whole} ")) }
  })
}

test "the sisters correct a memory that has no brackets" with scenarios {
  command = Command { ..bare, memories: ["We took the ferry.", "We met a goat."], show: "tellings" }
  with_tool(() => {
    expect command.run().stdout.contains("We took a fishing boat. We met two goats.")
  })
}

test "no sentence follows a memory with brackets or a corrected thing" with scenarios {
  coast = "We went to Cape Coast in 1998."
  drive = "The drive took all day…"
  ferry = Command { memories: ["We took the ferry to Gozo.", coast, "We saw [a turtle|a shark]."] }
  goats = Command { memories: ["There was a goat.", "We met a goat.", drive] }
  with_tool(() => {
    expect ferry.run() == tellings(
      ["We took a fishing boat to Gozo.", "{coast} It was wonderful.", "We saw a turtle."],
      ["We took the mail boat to Gozo.", "{coast} It was dreadful.", "We saw a shark."],
    )

    expect goats.run() == tellings(
      ["There was a goat. We cheered.", "We met two goats.", "{drive} We still laugh about it."],
      [
        "There was a goat. We sulked.",
        "We met a small donkey.",
        "{drive} We still argue about it.",
      ],
    )
  })
}

test "a known thing isn't corrected in a name, a comparison or a price" with scenarios {
  billy = "We met Billy the goat."
  big = "We had never seen so big a crab."
  price = "We paid £5 a crab."
  with_tool(() => {
    expect Command { memories: [billy, big, price], seed: 5 }.run() == tellings(
      ["{billy} We cheered.", "{big} It was wonderful.", "{price} We still laugh about it."],
      ["{billy} We sulked.", "{big} It was dreadful.", "{price} We still argue about it."],
    )
  })
}

test "a known thing that has to be left alone doesn't stop another's correction" with scenarios {
  billy = "We met Billy the goat on"
  said = "Papa said, follow the bus."
  command = Command { memories: ["I caught a crab.", "{billy} the beach.", said], seed: 5 }
  with_tool(() => {
    expect command.run() == tellings(
      ["I caught six crabs.", "{billy} the pier.", "{said} We still laugh about it."],
      ["I caught a lobster.", "{billy} the rocks.", "{said} We still argue about it."],
    )
  })
}

test "a memory with a quotation mark is kept whole" with scenarios {
  map = `Dad asked, "Did you bring the map?"`
  beach = "Mum shouted, 'Get off the beach!'"
  song = "We sang “Jolene” on the bus."
  with_tool(() => {
    expect Command { memories: [map, beach, song] }.run() == tellings(
      ["{map} We cheered.", "{beach} It was wonderful.", "{song} We still laugh about it."],
      ["{map} We sulked.", "{beach} It was dreadful.", "{song} We still argue about it."],
    )
  })
}

test "an apostrophe isn't a quotation mark, and brackets work in a quotation" with scenarios {
  miss = "We didn't miss"
  shoes = "We found the twins' shoes on"
  asked = `Dad asked, "Did you bring`
  command = Command {
    memories: ["{miss} the ferry.", "{shoes} the beach.", "{asked} [the map|the menu]?\""],
  }

  with_tool(() => {
    expect command.run() == tellings(
      ["{miss} the ferry. We cheered.", "{shoes} the pier.", "{asked} the map?\""],
      ["{miss} the ferry. We sulked.", "{shoes} the rocks.", "{asked} the menu?\""],
    )
  })
}
