// A seed makes the same card again. Seeds are printed on cards, so what each invents can't change.
import server/scenarios { CommandResult }
import ../main { Command, bare, with_tool }

test "a seed repeats an invented holiday" with scenarios {
  with_tool(() => {
    first = Command { ..bare, seed: 1 }.run()
    expect first.exit_code == 0 and Command { ..bare, seed: 1 }.run() == first
    expect Command { ..bare, seed: 2 }.run().stdout != first.stdout
  })
}

test "the sheet names the sisters, and the seed that makes it again" with scenarios {
  command = Command { ..bare, names: ["Ama", "Efua", "Abena"] }
  with_tool(() => {
    printed = command.run().stdout
    expect printed.contains(">Ama, Efua and Abena<")
    (_, some(rest)) = printed.cut_text("--seed ") else panic("the sheet has no seed")
    seed = u32(rest.cut('<').0.to_int() else panic("the seed isn't a number"))
    expect Command { ..command, seed }.run().stdout == printed
  })
}

test "a seed that the program chose is reported, so that a preview can be printed" with scenarios {
  command = Command { ..bare, show: "tellings" }
  with_tool(() => {
    first = command.run()
    number = first.stderr.strip_prefix("lastword: to make this card again, add --seed ")
      else panic("no seed is reported")
    seed = u32(number.trim().to_int() else panic("the seed isn't a number"))
    expect Command { ..command, seed }.run() == CommandResult { stdout: first.stdout }
  })
}

test "a seed invents fixed names and memories around a memory with no known thing" with scenarios {
  command = Command { ..bare, memories: ["It rained all week."], seed: 5, show: "tellings" }
  with_tool(() => {
    expect command.run().stdout.lines()[..2] == [
      "Nia, then Imani, then Sari",
      "  It rained all week. We sulked. We danced at the bus stop by mistake. "
        + "We left behind a cousin. Sari gets the last word: Mama laughed and laughed.",
    ]
  })
}

test "a seed invents fixed names and memories around a known thing in a quotation" with scenarios {
  command = Command { ..bare, memories: [`Dad said, "Bring the map!"`], seed: 5, show: "tellings" }
  with_tool(() => {
    expect command.run().stdout.lines()[..2] == [
      "Ngozi, then Nia, then Awa",
      `  Dad said, "Bring the map!" We sulked. We taught a parrot to tell lies. `
        + "We stayed up until the cocks crowed. Awa gets the last word: We had salt in our hair.",
    ]
  })
}

test "a seed invents fixed names and memories around known things that aren't led up to"
    with scenarios {
  memories: List<Text> = ["We met Billy the goat.", `Dad said, "Bring the map!"`]
  stdout = """
    Nia
      against Efua: We met Billy the goat. We cheered.
      against Fatou: We spent our last coins on sugar cane.

    Efua
      against Nia: We met Billy the goat. We sulked.
      against Fatou: Dad said, "Bring the map!" It was wonderful.

    Fatou
      against Efua: Dad said, "Bring the map!" It was dreadful.
      against Nia: We spent our last coins on one balloon.

    """
  with_tool(() => {
    expect Command { ..bare, memories, seed: 12, show: "sisters" }.run() == CommandResult { stdout }
  })
}

test "a seed invents fixed names and memories around known things that the grammar keeps"
    with scenarios {
  memories: List<Text> = ["There was a goat.", "We ate half a crab."]
  stdout = """
    Awa
      against Ngozi: There was a goat. We cheered.
      against Rosa: At night we counted fireflies.

    Ngozi
      against Awa: There was a goat. We sulked.
      against Rosa: We ate half a crab. It was wonderful.

    Rosa
      against Ngozi: We ate half a crab. It was dreadful.
      against Awa: At night we counted our bites.

    """
  with_tool(() => {
    expect Command { ..bare, memories, seed: 12, show: "sisters" }.run() == CommandResult { stdout }
  })
}
