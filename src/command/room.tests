// What fits on the card, and what's said about words that don't.
import server/scenarios { CommandResult, read_file }
import ../main { Command, bare, blamed_on, refusal, tellings, with_tool }

fn too_full() -> CommandResult {
  refusal(
    "the memories are too long for the card, which holds about 300 letters "
      + "(added and invented sentences count)"
  )
}

fn too_wide(number: Int) -> CommandResult {
  refusal(
    "memory {number} has a version or a word that's too long for one row, which holds about 60 letters"
  )
}

// Three memories that begin like this nearly fill the card.
const long_song = "We " + "sang and ".repeat(10) + "sang"

// This is wider than a row.
const old_man = "a very old man who was selling coconuts from the back of a rusty old bicycle"

test "words that don't fit are refused, and nothing is saved" with scenarios {
  long = "Very ".repeat(90) + "long."
  saving = Command { ..bare, out: "card.svg" }
  command = each(
    Command { ..saving, names: [long] },
    Command { ..saving, memories: [long] },
    Command { ..saving, agreed: long },
  )

  with_tool(() => {
    refused = command.run()
    expect refused.exit_code == 2 and refused.stderr.contains("too long")
    expect read_file("card.svg") is none
  })
}

test "the added sentences take room on the card" with scenarios {
  with_tool(() => {
    expect Command { memories: List.filled(3, "{long_song} [on|up].") }.run().exit_code == 0
    expect Command { memories: List.filled(3, "{long_song} on.") }.run() == too_full()
  })
}

test "a memory that fits only by itself is told that invented sentences count" with scenarios {
  long = "On the second morning we all walked down to the harbour before breakfast, and watched "
    + "the men pull in their nets while the gulls screamed overhead and Mama bargained for a "
    + "basket of snapper that we carried home between us along the hot and dusty coast road "
    + "through the village."
  with_tool(() => {
    expect Command { memories: [long], seed: 5 }.run() == too_full()
  })
}

test "a corrected memory needs room for its versions, and none for an added sentence"
    with scenarios {
  memories: List<Text> = ["{long_song} [on|up].", "{long_song} [on|up].", "{long_song} along."]
  wordy = "Ama: along|along with everybody who had come down to the shore"
  with_tool(() => {
    expect Command { memories }.run() == too_full()
    expect Command { memories, says: ["Ama: along|up"] }.run().exit_code == 0
    expect Command { memories, says: [wordy] }.run() == blamed_on(too_full(), wordy)
  })
}

test "a version that's wider than the card is named as the fault" with scenarios {
  command = Command { memories: ["We [ran|hid].", "We saw [{old_man}|nobody].", "We [ate|sang]."] }
  with_tool(() => { expect command.run() == too_wide(2) })
}

test "a --says is quoted if its own words are too wide for a row" with scenarios {
  wide_version = Command {
    memories: ["We took the ferry to Gozo.", "Papa lost his hat."],
    says: ["Ama: hat|wig", "Efua: hat|{old_man}", "Ama: Gozo|Malta"],
  }

  wide_quote = Command { memories: ["We saw {old_man}."], says: ["Ama: {old_man}|nobody"] }
  wide_word = Command { memories: ["We saw {"sand".repeat(30)}."], says: ["Ama: saw|ate"] }
  with_tool(() => {
    expect wide_version.run() == blamed_on(too_wide(2), "Efua: hat|{old_man}")
    expect wide_quote.run() == blamed_on(too_wide(1), "Ama: {old_man}|nobody")
    expect wide_word.run() == too_wide(1)
  })
}

type Syllables = Int where 1 <= it <= 30

// Which part of a memory has to go on one row.
type Unbroken = story | elder | younger | word_before | word_after

fn Unbroken.memory(self, syllables: Syllables) -> Text {
  phrase = "sea ".repeat(syllables).trim()
  word = "sand".repeat(syllables)
  match self {
    :story => "We [{phrase}|a|b]."
    :elder => "We [a|{phrase}|b]."
    :younger => "We [a|b|{phrase}]."
    :word_before => "We {word} [a|b]."
    :word_after => "We [a|b] {word}."
  }
}

test "a refusal for length gives a limit that I've really reached" (
  parts: [(Unbroken, Syllables); 3],
) with scenarios {
  memories = parts.map(((part, syllables)) => part.memory(syllables))
  with_tool(() => {
    told = Command { memories }.run()
    if told.exit_code == 0 { return }
    for at, (_, syllables) in parts {
      if told == too_wide(at + 1) {
        expect 4 * syllables >= 60
        return
      }
    }

    // Long pieces leave the ends of rows empty, so the card can be full well before 300.
    expect told == too_full()
    expect memories.sum(text => text.size) >= 200
  })
}

test "a long name of a place fits the round window, and is told as I typed it" with scenarios {
  agreed = each("We all loved Weston-super-Mare.", "We saw Newcastle-under-Lyme.")
  memories: List<Text> = [
    "We saw [a turtle|a shark].",
    "We lost [ Papa | Mum ]'s hat.",
    "We danced [’til dawn|all night].",
  ]

  with_tool(() => {
    expect Command { memories, agreed, seed: 5 }.run() == tellings(
      ["We saw a turtle.", "We lost Papa's hat.", "We danced ’til dawn."],
      ["We saw a shark.", "We lost Mum's hat.", "We danced all night."],
      agreed,
    )
  })
}

test "an --agreed that can't fit is refused with its longest word" with scenarios {
  (agreed, longest) = each(
    ("We loved Llanfairpwllgwyngyllgogerych.", "Llanfairpwllgwyngyllgogerych"),
    (
      "We all remember how very warm (“really!”) the water was, and how the sky went gold, "
        + "and how long the walk home took.",
      "remember",
    ),
    (
      "Weston-super-Mare, Bournemouth and Scarborough were all so warm that summer, "
        + "and we swam at each.",
      "Weston-super-Mare",
    ),
    ("So {"!".repeat(40)}", "!".repeat(40)),
  )

  with_tool(() => {
    expect Command { ..bare, agreed, seed: 5 }.run() == refusal(
      "--agreed is too long for its small window, which holds about 60 letters: "
        + "long words need more room, and its longest is \"{longest}\""
    )
  })
}
