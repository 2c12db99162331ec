// Straight and curly marks count as the same, wherever words or names are looked for or compared.
import server/scenarios { CommandResult }
import ../main { Command, bare, blamed_on, refusal, with_tool }

test "words and names are found with straight or curly marks, and printed as typed" with scenarios {
  command = Command {
    names: ["Ama", "Efua", "N'Deye"],
    memories: ["We lost Papa's hat.", "We sang “Jolene” twice.", "It rained all week."],
    says: ["Ama: Papa’s hat|Mum’s bag", `N’Deye: "Jolene"|"Vincent"`],
    seed: 5,
    show: "sisters",
  }

  stdout = """
    Ama
      against Efua: We lost Mum’s bag.
      against N'Deye: It rained all week. We still laugh about it.

    Efua
      against Ama: We lost Papa's hat.
      against N'Deye: We sang “Jolene” twice.

    N'Deye
      against Efua: We sang "Vincent" twice.
      against Ama: It rained all week. We still argue about it.

    """
  with_tool(() => { expect command.run() == CommandResult { stdout } })
}

test "a curled apostrophe isn't a correction" with scenarios {
  typed = "Ama: Papa's hat|Papa’s hat"
  with_tool(() => {
    expect Command { memories: ["We lost Papa's hat."], says: [typed] }.run()
      == blamed_on(refusal("memory 1 gives both sisters the same version"), typed)
  })
}

// Marks that are read aloud alike have the same `sound`.
table Mark     | text: Str | sound: Int {
  single       | "'"       | 1
  single_open  | "‘"       | 1
  single_close | "’"       | 1
  double       | `"`       | 2
  double_open  | "“"       | 2
  double_close | "”"       | 2
  low          | "„"       | 3
  angled       | "«"       | 4
}

test "wherever words or names are compared, only the curl of a mark is ignored" with scenarios {
  (mark, other_mark) = (each(Mark.all), each(Mark.all))
  (one, other) = ("N{mark.text}Deye", "N{other_mark.text}Deye")
  is_alike = mark.sound == other_mark.sound
  same = "same version"
  with_tool(() => {
    for (command, complaint) in [
      (Command { names: [one, other], agreed: none, show: "cloths" }, "are both called"),
      (Command { memories: ["We met [{one}|{other}]."] }, same),
      (Command { memories: ["We met [Jo|{one}|{other}]."] }, same),
      (Command { memories: ["We met {one}."], says: ["Ama: {one}|{other}"] }, same),
      (Command { memories: ["We met Jo."], says: ["Ama: Jo|{one}", "Efua: Jo|{other}"] }, same),
      (
        Command { memories: ["We met {one}.", "{other} ran."], says: ["Ama: {one}|Jo"] },
        "more than once",
      ),
      (
        Command { memories: ["We swam[.|. {one} sang.]", "[We ate.|{other} sang. We ate.]"] },
        "same holiday",
      ),
    ] {
      result = command.run()
      expect result.exit_code == if is_alike { 2 } else { 0 }
      expect result.stderr.contains(complaint) == is_alike
    }
  })
}

test "wherever words or names are looked for, only the curl of a mark is ignored" with scenarios {
  (mark, other_mark) = (each(Mark.all), each(Mark.all))
  (given, wanted) = ("N{mark.text}Deye", "N{other_mark.text}Deye")
  named = Command { ..bare, names: ["Ama", given], seed: 1, show: "sisters" }
  with_tool(() => {
    for command in [
      Command { ..named, memories: ["Papa lost his hat."], says: ["{wanted}: hat|wig"] },
      Command { ..named, memories: ["We met {given}."], says: ["Ama: {wanted}|Jo"] },
      Command { ..named, wears: ["{wanted}: green"] },
    ] {
      result = command.run()
      expect result.exit_code == if mark.sound == other_mark.sound { 0 } else { 2 }
      expect given == wanted or not result.stdout.contains(wanted)
    }
  })
}
