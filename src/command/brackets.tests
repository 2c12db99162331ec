// Memories whose brackets say what's disputed.
import server/scenarios { CommandResult }
import ../main { Command, refusal, tellings, with_tool }

test "the memory whose type test/widths.py measures is told as it was typed" with scenarios {
  viv = "Viv gave seven vivid waves to"
  rain = "It rained all week."
  command = Command { memories: ["{viv} [a van|a vicar].", "We saw [a turtle|a shark].", rain] }
  with_tool(() => {
    expect command.run() == tellings(
      ["{viv} a van.", "We saw a turtle.", "{rain} We still laugh about it."],
      ["{viv} a vicar.", "We saw a shark.", "{rain} We still argue about it."],
    )
  })
}

test "brackets get no capital after a full stop, and keep a spare one" with scenarios {
  command = Command {
    memories: ["We swam. [The goat|a dog] bit Papa.", "We took [the ferry|a raft.]."],
  }

  with_tool(() => {
    expect command.run().stdout.contains("We swam. a dog bit Papa. We took a raft.. ")
  })
}

test "a space inside the brackets is kept only where it parts two words" with scenarios {
  command = Command {
    memories: [
      "We met a goat[.| and a cow.]",
      "We were un[happy|kind].",
      "It was sea-[green | blue]—nearly.",
    ],
    seed: 5,
    show: "sisters",
  }

  stdout = """
    Ama
      against Efua: We met a goat.
      against Abena: It was sea-green—nearly.

    Efua
      against Ama: We met a goat and a cow.
      against Abena: We were unhappy.

    Abena
      against Efua: We were unkind.
      against Ama: It was sea-blue—nearly.

    """
  with_tool(() => { expect command.run() == CommandResult { stdout } })
}

test "a space that might only be padding is refused" with scenarios {
  with_tool(() => {
    expect Command { memories: ["We were un[happy | kind]."], seed: 5 }.run() == refusal(
      "memory 1 has a word that touches its brackets, so it can't have spaces all around a |"
    )
  })
}

test "a memory whose words would run together at a mark is refused by its number" with scenarios {
  typed = each(
    "We danced[ ’til dawn| all night].",
    "We [saw |loved ]'Jaws'.",
    `We [read |lost ]"1984".`,
    "[It was |It felt like ]-5 outside.",
  )

  with_tool(() => {
    expect Command { memories: ["We saw [a turtle|a shark].", typed], seed: 5 }.run() == refusal(
      "memory 2 would lose a space that's inside its brackets: move the space outside, or remove it"
    )
  })
}

test "memories that would run together into the same holiday twice are refused" with scenarios {
  // Two orders would both read "We swam. We sang. We ate."
  (first, last) = ("We swam[.|. We sang.]", "We [ran|hid].")
  with_tool(() => {
    expect Command { memories: [first, "[We ate.|{each("We", "WE")} sang. We ate.]", last] }.run()
      == refusal("two folding orders would tell the same holiday")
    expect Command { memories: [first, "[We ate.|We rang. We ate.]", last] }.run().exit_code == 0
  })
}
