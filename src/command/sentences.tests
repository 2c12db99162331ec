// What any sentence has to be, and what's done to it: its stop, its direction and its first
// capital.
import server/scenarios { CommandResult, read_file }
import ../main { Command, bare, refusal, tellings, with_tool }

test "a memory without its stop is refused" with scenarios {
  command = Command { ..bare, memories: ["It rained all week"], seed: 1, show: "tellings" }
  with_tool(() => {
    expect command.run()
      == refusal("memory 1 has to be a whole sentence that ends with . or ! or ?")
  })
}

test "the first capital goes inside a quote, and leaves an iPhone alone" with scenarios {
  tent = "eBay sold the tent."
  command = Command {
    memories: [`"we swam!"`, "[iPhones|cameras] broke.", `"[look|run]!" said Mum.`],
    agreed: tent,
  }

  with_tool(() => {
    expect command.run() == tellings(
      [`"We swam!" We cheered.`, "iPhones broke.", `"Look!" said Mum.`],
      [`"We swam!" We sulked.`, "Cameras broke.", `"Run!" said Mum.`],
      agreed: tent,
    )
  })
}

test "the first capital is looked for no further than the opening marks" with scenarios {
  command = Command {
    memories: ["…and then it [rained|snowed].", "(we [swam|sank].)", "'90s music [played|blared]."],
    agreed: "“never again.”",
  }

  with_tool(() => {
    expect command.run() == tellings(
      ["…and then it rained.", "(We swam.)", "'90s music played."],
      ["…and then it snowed.", "(We sank.)", "'90s music blared."],
      agreed: "“Never again.”",
    )
  })
}

test "names get no capital" with scenarios {
  command = Command { ..bare, names: ["ama", `"efua"`, "deShawn"], show: "tellings" }
  with_tool(() => {
    expect command.run().stdout.lines()[0] == `ama, then "efua", then deShawn`
  })
}

fn right_to_left(which: Str) -> CommandResult {
  refusal("{which} has right-to-left letters, which would read backward on the card")
}

test "a right-to-left sentence is refused, and nothing is saved" with scenarios {
  show: Text? = each(none, "tellings", "folded")
  out: Text? = each(none, "card.svg")
  command = Command { ..bare, seed: 1, show, out }
  with_tool(() => {
    expect Command { ..command, memories: ["We met a goat.", "נסענו [במעבורת|בסירה] לאי."] }.run()
      == right_to_left("memory 2")
    expect Command { ..command, agreed: "هل كان الماء دافئا؟" }.run() == right_to_left("--agreed")
    expect read_file("card.svg") is none
  })
}

test "one right-to-left letter is the first complaint, wherever it is" with scenarios {
  sentence = each(
    "We saw _.",
    "We took the ferry to _.",
    "_ [ran|hid].",
    "We [_|ran|hid].",
    "We [ran|_|hid].",
    "We [ran|hid]_.",
    "We [ran|hid] to _.",
    "We saw _",
    "We [saw _.",
    "We saw|met _.",
    "We [saw] _.",
    "We [saw|] _.",
    "We saw _\u{200f}.",
  )

  typed = sentence.replace("_", each("א", "ب"))
  with_tool(() => {
    expect Command { ..bare, memories: [typed] }.run() == right_to_left("memory 1")
    expect Command { ..bare, memories: ["We swam.", "We ate.", typed] }.run()
      == right_to_left("memory 3")
    expect Command { ..bare, agreed: typed }.run() == right_to_left("--agreed")
  })
}

test "names may be in any script, and sentences in any that runs left to right" with scenarios {
  command = Command {
    names: ["שרה", "Efua", "ليلى"],
    memories: [
      "Είδαμε [μια κατσίκα|δύο κατσίκες].",
      "On a pris [le bac|un radeau].",
      "We saw [a turtle|a shark].",
    ],
  }

  expected = tellings(
    ["Είδαμε μια κατσίκα.", "On a pris le bac.", "We saw a turtle."],
    ["Είδαμε δύο κατσίκες.", "On a pris un radeau.", "We saw a shark."],
  )

  stdout = expected.stdout.replace("Ama", "שרה").replace("Abena", "ليلى")
  with_tool(() => { expect command.run() == CommandResult { stdout } })
}
