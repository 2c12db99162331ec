// What each --show prints. The cloths are in wears.tests, and the scripts in test/ look at the
// SVGs.
import server/scenarios { CommandResult }
import ../main { Command, bare, holiday, with_tool }

test "six orders tell six holidays" with scenarios {
  expected = """
    Ama, then Efua, then Abena
      We took a raft. We met two goats. Nana sang. Abena gets the last word: The water was warm.

    Ama, then Abena, then Efua
      We took a raft. We met a goat. Nana sang. Efua gets the last word: The water was warm.

    Efua, then Ama, then Abena
      We took a boat. We met two goats. Nana sang. Abena gets the last word: The water was warm.

    Efua, then Abena, then Ama
      We took a boat. We met two goats. Mum sang. Ama gets the last word: The water was warm.

    Abena, then Ama, then Efua
      We took a raft. We met a goat. Mum sang. Efua gets the last word: The water was warm.

    Abena, then Efua, then Ama
      We took a boat. We met a goat. Mum sang. Ama gets the last word: The water was warm.

    """
  with_tool(() => { expect holiday.run() == CommandResult { stdout: expected } })
}

test "each sister is shown her two memories, whole as she tells them" with scenarios {
  command = Command {
    memories: ["We saw [a turtle|a shark].", "We met a goat.", "It rained all week."],
    show: "sisters",
  }

  stdout = """
    Ama
      against Efua: We saw a turtle.
      against Abena: It rained all week. We still laugh about it.

    Efua
      against Ama: We saw a shark.
      against Abena: We met two goats.

    Abena
      against Efua: We met a small donkey.
      against Ama: It rained all week. We still argue about it.

    """
  with_tool(() => { expect command.run() == CommandResult { stdout } })
}

test "the views of the sisters and their cloths refuse what the sheet does" with scenarios {
  long = "Very ".repeat(90) + "long."
  sheet = Command { ..bare, seed: 1 }
  command = each(
    Command { ..sheet, names: ["Ama", "ama"] },
    Command { ..sheet, names: [long] },
    Command { ..sheet, memories: [long] },
    Command { ..sheet, agreed: long },
    Command { ..sheet, memories: ["We swam[.|. We sang.]", "[We ate.|We sang. We ate.]"] },
  )

  with_tool(() => {
    refused = Command { ..command, show: each("sisters", "cloths") }.run()
    expect refused.exit_code == 2 and refused == command.run()
  })
}

test "the preview stacks the story and three flaps in each order" with scenarios {
  with_tool(() => {
    printed = Command { ..holiday, show: "folded" }.run().stdout
    expect printed.count("#folded-") == 6 * 4
    (above, _) = printed.cut_text(">Efua, then Abena, then Ama<")
    stack = above.split_text("#folded-").list().last_items(4).map(part => part.cut('\'').0)
    expect stack == ["left", "right", "bottom", "top"]
  })
}

test "names that are too long for one line on the back get a line each" with scenarios {
  names: List<Text> = [
    "Oluwafunmilayo Williams-Owusu",
    "Maria de los Angeles",
    "Alexandra Featherstonehaugh",
  ]
  with_tool(() => {
    printed = Command { ..bare, names, seed: 1 }.run().stdout
    expect printed.contains(">{names[0]},<") and printed.contains(">and {names[2]}<")
    expect printed.count(">{names[1]}<") == 2
  })
}
