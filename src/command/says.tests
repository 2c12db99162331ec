// A --says puts a sister's version on her own flap. Its tests of length are in room.tests.
import server/scenarios { CommandResult, read_file }
import ../main { Command, bare, blamed_on, refusal, tellings, warm_water, with_tool }

const gozo = "We took the ferry to Gozo."
const lost_hat = "Papa lost his hat."

test "each sister's words go on her own flap, whatever order they come in" with scenarios {
  says: List<Text> = [
    "Abena: the ferry|a raft",
    "Ama: the ferry|a canoe",
    "Efua: his hat|his temper",
    "Ama: his hat|his teeth",
    "Abena: all week|just once",
    "Efua: all week|all week",
  ]

  ending = "gets the last word: {warm_water}"
  stdout = """
    Ama, then Efua, then Abena
      We took a raft to Gozo. Papa lost his temper. It rained just once. Abena {ending}

    Ama, then Abena, then Efua
      We took a raft to Gozo. Papa lost his temper. It rained all week. Efua {ending}

    Efua, then Ama, then Abena
      We took a raft to Gozo. Papa lost his teeth. It rained just once. Abena {ending}

    Efua, then Abena, then Ama
      We took a canoe to Gozo. Papa lost his teeth. It rained just once. Ama {ending}

    Abena, then Ama, then Efua
      We took a canoe to Gozo. Papa lost his temper. It rained all week. Efua {ending}

    Abena, then Efua, then Ama
      We took a canoe to Gozo. Papa lost his teeth. It rained all week. Ama {ending}

    """
  memories: List<Text> = [gozo, lost_hat, "It rained all week."]
  with_tool(() => {
    expect Command { memories, says }.run() == CommandResult { stdout }
    expect Command { memories, says: says.reversed() }.run() == CommandResult { stdout }
  })
}

test "a sister who corrects alone is paired with one who keeps the story's words" with scenarios {
  command = Command {
    memories: ["A goat ate that hat.", `Mum said, "Never again."`, "We slept in Papa's van."],
    says: ["abena:  a goat | two goats", "ABENA: never again|Next year", "Ama: Papa|a stranger"],
    show: "sisters",
  }

  stdout = """
    Ama
      against Abena: Mum said, "Never again."
      against Efua: We slept in a stranger's van.

    Efua
      against Abena: A goat ate that hat.
      against Ama: We slept in Papa's van.

    Abena
      against Efua: Two goats ate that hat.
      against Ama: Mum said, "Next year."

    """
  with_tool(() => { expect command.run() == CommandResult { stdout } })
}

test "the other memories give their versions to the pairs that are left" with scenarios {
  command = Command {
    names: ["Mary Jane", "Efua", "Abena"],
    memories: [
      "We saw [a turtle|a hat|a shark].",
      "The drive took all day.",
      "Papa lost that hat at 5:30.",
    ],
    says: ["Efua: hat|wig", "mary jane: hat|kite"],
    show: "sisters",
  }

  stdout = """
    Mary Jane
      against Abena: The drive took all day. It was wonderful.
      against Efua: Papa lost that kite at 5:30.

    Efua
      against Abena: We saw a hat.
      against Mary Jane: Papa lost that wig at 5:30.

    Abena
      against Efua: We saw a shark.
      against Mary Jane: The drive took all day. It was dreadful.

    """
  with_tool(() => { expect command.run() == CommandResult { stdout } })
}

test "a corrected memory may have invented ones after it" with scenarios {
  rained = ["It rained all week.", "It rained until 9:15."]
  saw = ["At low tide we saw a mermaid.", "At low tide we saw an old boot."]
  left = ["We left behind the camera.", "We left behind a cousin."]
  command = Command {
    names: ["Ama", "Efua"],
    memories: [rained[0]],
    says: ["Efua: all week|until 9:15"],
    agreed: none,
  }

  expected =
    tellings([rained[0], saw[0], left[0]], [rained[1], saw[1], left[1]], "The water was so warm.")
  with_tool(() => {
    expect command.run() == CommandResult { stdout: expected.stdout.replace("Abena", "Mariam") }
  })
}

test "a --says changes nothing that the seed invents" (seed: u32) with scenarios {
  // The seed's picks depend on whether a memory has a known thing, and an invented memory never
  // repeats the detail of one that was given.
  (remembered, words) = each(
    ("It rained all week.", "all week"),
    (`Dad said, "Bring the map!"`, "the map"),
    ("We were chased by a crab.", "chased"),
    ("We saw a turtle.", "a turtle"),
  )

  command = Command { names: ["Ama"], memories: [remembered], agreed: none, seed }
  corrected = Command { ..command, says: ["Ama: {words}|Gozo"] }
  with_tool(() => {
    plain = command.run().stdout.lines().map(line => "{line}")
    said = corrected.run().stdout.lines().map(line => "{line}")

    // Ama lies highest in the last order, so the first memory is her version.
    invented =
      said[16].strip_prefix("  {remembered.replace(words, "Gozo")} ") else panic("{said[16]}")
    expect said[15] == plain[15] and plain[16].ends_with(invented)
  })
}

test "a corrected memory makes the card that brackets would" with scenarios {
  (head, words, tail) = each(
    ("", "a goat", " ate it."),
    (`"`, "look", `!" said Mum.`),
    ("we  took ", "The Ferry", " to Gozo."),
    ("We lost (“", "Dad", "’s”) hat."),
    ("", "iPhones", " broke."),
    ("It was sea-", "green", "—nearly. We met a goat."),
  )

  show = each("sheet", "folded", "tellings")
  others = ["We [ran|hid].", "We swam."]
  bracketed = Command {
    memories: ["{head}[{words}|two cows|eBay]{tail}", others[0], others[1]],
    show,
  }

  corrected = Command {
    memories: ["{head}{words}{tail}", others[0], others[1]],
    says: ["Efua: {words.upper_ascii()}|eBay", "Ama: {words}|two  cows"],
    show,
  }

  with_tool(() => {
    expected = bracketed.run()
    expect expected.exit_code == 0
    expect corrected.run() == expected
  })
}

test "her version begins and ends a sentence as the words that she quotes do" with scenarios {
  command = Command {
    memories: [
      "We swam. The goat bit Papa.",
      "We took the ferry.",
      "We met Mr. [Mensah|de Souza].",
    ],
    says: ["Ama: the goat|a dog", "Efua: the ferry|a raft."],
    show: "sisters",
  }

  stdout = """
    Ama
      against Efua: We swam. A dog bit Papa.
      against Abena: We met Mr. Mensah.

    Efua
      against Ama: We swam. The goat bit Papa.
      against Abena: We took a raft.

    Abena
      against Efua: We took the ferry.
      against Ama: We met Mr. de Souza.

    """
  with_tool(() => { expect command.run() == CommandResult { stdout } })
}

test "a refusal quotes the --says that's at fault" with scenarios {
  (typed, message) = each(
    ("Efua: Papa|Grandpa", "quotes words that are in your memories more than once"),
    (
      "Efua: Gozo|Malta",
      "has to quote the same words as the other sister who corrects that memory",
    ),
    ("Efua: wonderful|wet", "quotes words that aren't in any of your memories without brackets"),
    ("Efua: water|beer", "quotes words that aren't in any of your memories without brackets"),
    ("Efua: his hat|כובע", "has right-to-left letters, which would read backward on the card"),
    ("Efua: hat.|wig", "would leave its memory without a . or ! or ? to end the sentence"),
    ("Efua: |wig", "has a blank part"),
  )

  command = Command {
    memories: [gozo, lost_hat, "Papa sang all week."],
    says: ["Ama: the ferry|a canoe", typed],
  }

  with_tool(() => {
    expect command.run() == refusal("--says \"{typed}\" {message}")
  })
}

test "an invented sister or memory can't be named in a --says" with scenarios {
  command = Command { ..bare, names: ["Ama", "Efua"], memories: ["It rained all week."], seed: 1 }
  with_tool(() => {
    expect Command { ..command, says: ["Mariam: week|day"] }.run()
      == refusal(`--says "Mariam: week|day" doesn't begin with one of the names that you gave`)
    refused = Command { ..command, says: ["Ama: low tide|dawn"] }.run()
    expect refused.stderr.contains("aren't in any of your")
  })
}

test "sisters who correct too much are named, and nothing is saved" with scenarios {
  show = each("sheet", "tellings", "sisters")
  out: Text? = each(none, "card.svg")
  command = Command { memories: [gozo, lost_hat, "Papa sang all week."], show, out }
  ama = ["Ama: the ferry|a canoe", "Ama: his hat|his teeth"]
  abena = ["Abena: the ferry|a raft", "Abena: his hat|his temper"]
  with_tool(() => {
    expect Command { ..command, says: [ama[0], abena[0], abena[1], ama[1]] }.run() == refusal(
      "Ama and Abena both correct two memories, but each pair of sisters disputes only one"
    )

    expect Command { ..command, says: [ama[0], ama[1], "ama: sang|slept"] }.run()
      == refusal("Ama corrects all three memories, but each sister disputes only two")
    expect read_file("card.svg") is none
  })
}

test "two sisters can't tell a memory alike, even if one says nothing" with scenarios {
  memories: List<Text> = [gozo, lost_hat]
  same = "memory 2 gives both sisters the same version, with"
  with_tool(() => {
    expect Command { memories, says: ["Ama: Gozo|Malta", "Efua: hat|HAT"] }.run()
      == refusal("{same} --says \"Efua: hat|HAT\"")
    expect Command { memories, says: ["Abena: hat|Wig", "Efua: hat|wig"] }.run()
      == refusal("{same} --says \"Abena: hat|Wig\" and --says \"Efua: hat|wig\"")
  })
}

test "a spare full stop isn't a difference between two sisters" with scenarios {
  typed = "Ama: the ferry|the ferry."
  with_tool(() => {
    expect Command { memories: ["We took the ferry."], says: [typed] }.run()
      == blamed_on(refusal("memory 1 gives both sisters the same version"), typed)
  })
}

test "a --says that makes two orders read the same is refused" with scenarios {
  typed = "Efua: swam.|swam. We sang."
  with_tool(() => {
    expect Command { memories: ["We swam.", "[We ate.|We sang. We ate.]"], says: [typed] }.run()
      == blamed_on(refusal("two folding orders would tell the same holiday"), typed)
  })
}
