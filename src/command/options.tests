// How the command line is read, and where the card goes.
import server/scenarios { CommandResult, read_file, run_command, write_file }
import ../main { Command, bare, holiday, refusal, with_tool }

// The first two tests spell out their command lines, since the spelling is what they're about.
test "an option has a short and a long name, and may come before or after the names"
    with scenarios {
  seed = "{each("-s", "--seed")} 7"
  words = "{each("-m", "--memory")} 'We swam.' {each("-a", "--agreed")} 'We sang.'"
  command = Command { ..bare, names: ["Ama", "Esi"], memories: ["We swam."], agreed: "We sang." }
  with_tool(() => {
    expect run_command("{seed} Ama {words} Esi {each("-o", "--out")} card.svg") == CommandResult {}
    expect read_file("card.svg") == Command { ..command, seed: 7 }.run().stdout
  })
}

test "a second --agreed or --seed replaces the first" with scenarios {
  with_tool(() => {
    expect run_command("--seed 1 --agreed 'We swam.' --seed 2 --agreed 'We sang.'")
      == Command { ..bare, agreed: "We sang.", seed: 2 }.run()
  })
}

test "a refusal says which words are at fault" with scenarios {
  sheet = Command { ..holiday, show: none }
  (command, message) = each(
    (Command { ..sheet, names: ["Ama", "ama", "Abena"] }, "two sisters are both called ama"),
    (
      Command { ..sheet, names: ["Ama", "Efua", "A\u{200d}ma"] },
      "two sisters are both called A\u{200d}ma",
    ),
    (Command { ..sheet, names: ["Ama", " ", "Abena"] }, "name 2 is blank"),
    (
      Command { ..sheet, memories: sheet.memories.map(text => text.replace("Nana", "mum")) },
      "memory 3 gives both sisters the same version",
    ),
    (
      Command { ..sheet, agreed: "The water was [warm|cold]." },
      "--agreed can have only one version",
    ),
    (
      Command { ..sheet, agreed: "The water was warm" },
      "--agreed has to be a whole sentence that ends with . or ! or ?",
    ),
  )

  with_tool(() => { expect command.run() == refusal(message) })
}

test "of several faults, the refusal gives the one that's met first on the way to a card"
    with scenarios {
  // Each command adds a fault to the one before it.
  hats = Command { memories: ["We lost our hats."], seed: 5 }
  too_long = Command { ..hats, agreed: "We loved Llanfairpwllgwyngyllgogerych." }
  same_version = Command { ..too_long, says: ["Ama: our hats|OUR HATS"] }
  one_family = Command { ..same_version, wears: ["Abena: green", "Ama: blue"] }
  bad_wears = Command { ..one_family, wears: one_family.wears + ["Efua"] }
  bad_says = Command { ..bad_wears, says: bad_wears.says + ["Efua"] }
  bad_agreed = Command { ..bad_says, agreed: "We swam" }
  bad_memory = Command { ..bad_agreed, memories: hats.memories + ["We swam"] }
  bad_name = Command { ..bad_memory, names: ["Ama", " ", "Abena"] }
  with_tool(() => {
    for (command, complaint) in [
      (too_long, `its longest is "Llanfairpwllgwyngyllgogerych"`),
      (same_version, "same version"),
      (one_family, "too like"),
      (bad_wears, `--wears "Efua" needs`),
      (bad_says, `--says "Efua" needs`),
      (bad_agreed, "--agreed has to be"),
      (bad_memory, "memory 2 has to be"),
      (bad_name, "name 2 is blank"),
    ] {
      refused = command.run()
      expect refused.exit_code == 2 and refused.stdout == "" and refused.stderr.contains(complaint)
    }
  })
}

test "a fourth sister or a fourth dispute is refused" with scenarios {
  sheet = Command { ..holiday, show: none }
  (command, complaint) = each(
    (Command { ..sheet, names: sheet.names + ["Esi"] }, "only three sisters"),
    (Command { ..sheet, memories: sheet.memories + ["We [ran|hid]."] }, "three disputed memories"),
  )

  with_tool(() => {
    refused = command.run()
    expect refused.exit_code == 2 and refused.stderr.contains(complaint)
  })
}

test "the sheet is printed, or saved" with scenarios {
  with_tool(() => {
    printed = Command { ..bare, seed: 1 }.run().stdout
    expect printed.starts_with("<svg ") and printed.ends_with("</svg>\n")
    expect Command { ..bare, seed: 1, out: "card.svg" }.run() == CommandResult {}
    expect read_file("card.svg") == printed
    expect Command { ..bare, out: "nowhere/card.svg" }.run().exit_code == 1
  })
}

test "a saved card replaces a file, and a refused one leaves it alone" with scenarios {
  older = "An older and much longer file.\n".repeat(100)
  with_tool(() => {
    write_file("card.txt", older)
    expect Command { ..bare, names: ["Ama", "ama"], out: "card.txt" }.run().exit_code == 2
    expect read_file("card.txt") == older
    expect Command { ..holiday, out: "card.txt" }.run() == CommandResult {}
    expect read_file("card.txt") == holiday.run().stdout
  })
}
