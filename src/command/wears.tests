// The sisters' cloths, and the colours that they choose with --wears.
import server/scenarios { CommandResult, read_file }
import ../main { Command, bare, refusal, views, with_tool }
import ../wax { Palette }

const cloths = Command { agreed: none, seed: 5, show: "cloths" }

fn wearing(ama: Str, efua: Str, abena: Str) -> CommandResult {
  CommandResult { stdout: "Ama: {ama}\nEfua: {efua}\nAbena: {abena}\n" }
}

test "each sister's cloth is named, eldest first" with scenarios {
  with_tool(() => {
    expect cloths.run() == wearing("pink fans", "orange cowries", "teal leaves")
    expect Command { ..cloths, names: ["Ama"] }.run().stdout
      == "Ama: pink fans\nAmara: orange cowries\nNia: teal leaves\n"
  })
}

test "a sister keeps her motif, on the colour that she chose" with scenarios {
  all_three = Command { ..cloths, wears: ["Abena: red", "Ama: blue", "Efua: orange"], seed: 4 }
  beside_says = Command {
    ..cloths,
    memories: ["We took the ferry to Gozo."],
    says: ["Abena: the ferry|a raft"],
    wears: [" efua :  BLUE "],
    seed: 4,
  }

  with_tool(() => {
    expect Command { ..cloths, wears: ["Abena: green"] }.run()
      == wearing("pink fans", "orange cowries", "green leaves")
    expect all_three.run() == wearing("blue cowries", "orange leaves", "red ripples")
    expect beside_says.run() == wearing("pink cowries", "blue leaves", "yellow ripples")
  })
}

test "a sister whose family of colours is taken gets the seed's pick that's left" with scenarios {
  color = each("pink", "red")
  with_tool(() => {
    expect Command { ..cloths, wears: ["Abena: {color}"] }.run()
      == wearing("teal fans", "orange cowries", "{color} leaves")
    expect Command { ..cloths, wears: ["Abena: {color}", "Efua: blue"] }.run()
      == wearing("orange fans", "blue cowries", "{color} leaves")
  })
}

test "a --wears leaves the invented sisters and their memories" with scenarios {
  command = Command { ..bare, names: ["Ama"], wears: ["Ama: red"], seed: 5, show: "sisters" }
  stdout = """
    Ama
      against Amara: We crossed the lagoon on a raft.
      against Nia: We stayed up until moonrise.

    Amara
      against Ama: We crossed the lagoon on tiptoe.
      against Nia: We taught a parrot to say grace.

    Nia
      against Amara: We taught a parrot to tell lies.
      against Ama: We stayed up until the cocks crowed.

    """
  with_tool(() => { expect command.run() == CommandResult { stdout } })
}

test "a --wears changes no word" (seed: u32, palette: Palette) with scenarios {
  command = Command { names: ["Ama"], memories: ["We met a goat."], agreed: none, seed }
  with_tool(() => {
    expect Command { ..command, wears: ["Ama: {palette.everyday_name}"] }.run()
      == CommandResult { stdout: command.run().stdout }
  })
}

test "every view quotes the --wears that's at fault, and saves nothing" with scenarios {
  seven = "red, pink, yellow, orange, blue, teal, green"
  too_like = `is too like --wears "Abena: green": each sister has colours of her own, `
    + "so only one can wear blue or teal or green"
  (typed, message) = each(
    ("Ama red", "needs a name, a colon and a colour, as in Ama: green"),
    ("Esi: green", "doesn't begin with one of the names that you gave"),
    ("Abena: purple", "needs one of these colours after its colon: {seven}"),
    ("Abena: blue", "is her second choice of colour"),
    ("Ama: green", too_like[..]),
    ("Ama: teal", too_like[..]),
  )

  show = each(views)
  out: Text? = each(none, "card.svg")
  with_tool(() => {
    expect Command { ..cloths, wears: ["Abena: green", typed], show, out }.run()
      == refusal("--wears \"{typed}\" {message}")
    expect read_file("card.svg") is none
  })
}

test "a wrong --wears is refused by itself, and before two that are too alike" with scenarios {
  typed = each("Abena: purple", "Esi: green")
  with_tool(() => {
    refused = Command { ..cloths, wears: [typed] }.run()
    expect refused.exit_code == 2 and refused.stderr.contains(typed)
    expect Command { ..cloths, wears: ["Ama: red", "Efua: pink", typed] }.run() == refused
  })
}

test "an invented sister can't be named in a --wears" with scenarios {
  with_tool(() => {
    expect Command { ..bare, names: ["Ama"], wears: ["Nia: green"], seed: 5 }.run()
      == refusal(`--wears "Nia: green" doesn't begin with one of the names that you gave`)
  })
}
