// What the tests in command/ share. They run the real main on a simulated machine, and have a file
// for each feature.
import shlex
import server/scenarios { CommandResult, read_file, run_command, write_file }

pub fn with_tool(scene: fn()) { scenarios.run(main, autostart: false, scene) }

pub const warm_water = "The water was warm."

// A command line. Unless a test says otherwise, it prints the tellings of Ama, Efua and Abena.
pub data Command {
  names: List<Text> = ["Ama", "Efua", "Abena"],
  memories: List<Text> = [],
  says: List<Text> = [],
  wears: List<Text> = [],
  agreed: Text? = warm_water,
  seed: u32? = 1,
  show: Text? = "tellings",
  out: Text? = none,
}

// The command with no arguments at all.
pub const bare = Command { names: [], agreed: none, seed: none, show: none }

// Every word of this card is given, so nothing is invented.
pub const holiday = Command {
  memories: [
    "We took [the ferry|a boat|a raft].",
    "We met [a goat|two goats].",
    "[Dad|Mum|Nana] sang.",
  ],
}

pub fn Command.run(self) -> CommandResult {
  var words = copy @names
  for text in @memories { words.append(["-m", text]) }
  for text in @says { words.append(["--says", text]) }
  for text in @wears { words.append(["--wears", text]) }
  if @agreed is some(text) { words.append(["--agreed", text]) }
  if @seed is some(seed) { words.append(["--seed", "{seed}"]) }
  if @show is some(view) { words.append(["--show", view]) }
  if @out is some(file) { words.append(["-o", file]) }
  run_command(shlex.join(words.map(word => word[..])))
}

// What Ama, Efua and Abena's card prints, given each memory as its elder and younger sister tell
// it.
pub fn tellings(elder: [Str; 3], younger: [Str; 3], agreed: Str = warm_water) -> CommandResult {
  ending = "gets the last word: {agreed}"
  stdout = """
    Ama, then Efua, then Abena
      {younger[0]} {younger[1]} {younger[2]} Abena {ending}

    Ama, then Abena, then Efua
      {younger[0]} {elder[1]} {younger[2]} Efua {ending}

    Efua, then Ama, then Abena
      {elder[0]} {younger[1]} {younger[2]} Abena {ending}

    Efua, then Abena, then Ama
      {elder[0]} {younger[1]} {elder[2]} Ama {ending}

    Abena, then Ama, then Efua
      {younger[0]} {elder[1]} {elder[2]} Efua {ending}

    Abena, then Efua, then Ama
      {elder[0]} {elder[1]} {elder[2]} Ama {ending}

    """
  CommandResult { stdout }
}

pub fn refusal(message: Str) -> CommandResult {
  CommandResult { exit_code: 2, stderr: "lastword: {message}\n" }
}

// The same refusal, when it ends by quoting a --says.
pub fn blamed_on(refused: CommandResult, typed: Str) -> CommandResult {
  CommandResult { ..refused, stderr: "{refused.stderr.trim()}, with --says \"{typed}\"\n" }
}

fn one_argument(text: Str) -> Text { "'" + text.replace("'", `'"'"'`) + "'" }

fn repeated(option: Str, values: [Str]) -> Text {
  values.map(value => "{option} {one_argument(value)}").join(" ")
}

fn with_says(memories: [Str], said: [Str], options: Str = "--show tellings") -> CommandResult {
  words = "{repeated("-m", memories)} {repeated("--says", said)} -a '{warm_water}'"
  run_command("--seed 1 Ama Efua Abena {words} {options}")
}

const gozo = "We took the ferry to Gozo."
const lost_hat = "Papa lost his hat."

test "each sister's words go on her own flap, whatever order they come in" with scenarios {
  said = [
    "Abena: the ferry|a raft",
    "Ama: the ferry|a canoe",
    "Efua: his hat|his temper",
    "Ama: his hat|his teeth",
    "Abena: all week|just once",
    "Efua: all week|all week",
  ]

  ending = "gets the last word: {warm_water}"
  stdout = """
    Ama, then Efua, then Abena
      We took a raft to Gozo. Papa lost his temper. It rained just once. Abena {ending}

    Ama, then Abena, then Efua
      We took a raft to Gozo. Papa lost his temper. It rained all week. Efua {ending}

    Efua, then Ama, then Abena
      We took a raft to Gozo. Papa lost his teeth. It rained just once. Abena {ending}

    Efua, then Abena, then Ama
      We took a canoe to Gozo. Papa lost his teeth. It rained just once. Ama {ending}

    Abena, then Ama, then Efua
      We took a canoe to Gozo. Papa lost his temper. It rained all week. Efua {ending}

    Abena, then Efua, then Ama
      We took a canoe to Gozo. Papa lost his teeth. It rained all week. Ama {ending}

    """
  memories = [gozo, lost_hat, "It rained all week."]
  with_tool(() => {
    expect with_says(memories, said) == CommandResult { stdout }
    expect with_says(memories, said.reversed()) == CommandResult { stdout }
  })
}

test "a sister who corrects alone is paired with one who keeps the story's words" with scenarios {
  memories = ["A goat ate that hat.", `Mum said, "Never again."`, "We slept in Papa's van."]
  said = ["abena:  a goat | two goats", "ABENA: never again|Next year", "Ama: Papa|a stranger"]
  stdout = """
    Ama
      against Abena: Mum said, "Never again."
      against Efua: We slept in a stranger's van.

    Efua
      against Abena: A goat ate that hat.
      against Ama: We slept in Papa's van.

    Abena
      against Efua: Two goats ate that hat.
      against Ama: Mum said, "Next year."

    """
  with_tool(() => {
    expect with_says(memories, said, "--show sisters") == CommandResult { stdout }
  })
}

test "the other memories give their versions to the pairs that are left" with scenarios {
  memories = [
    "We saw [a turtle|a hat|a shark].",
    "The drive took all day.",
    "Papa lost that hat at 5:30.",
  ]
  words =
    "{repeated("-m", memories)} {repeated("--says", ["Efua: hat|wig", "mary jane: hat|kite"])}"
  stdout = """
    Mary Jane
      against Abena: The drive took all day. It was wonderful.
      against Efua: Papa lost that kite at 5:30.

    Efua
      against Abena: We saw a hat.
      against Mary Jane: Papa lost that wig at 5:30.

    Abena
      against Efua: We saw a shark.
      against Mary Jane: The drive took all day. It was dreadful.

    """
  with_tool(() => {
    expect run_command("--seed 1 --show sisters 'Mary Jane' Efua Abena {words} -a '{warm_water}'")
      == CommandResult { stdout }
  })
}

test "a corrected memory may have invented ones after it" with scenarios {
  rained = ["It rained all week.", "It rained until 9:15."]
  saw = ["At low tide we saw a mermaid.", "At low tide we saw an old boot."]
  left = ["We left behind the camera.", "We left behind a cousin."]
  expected =
    tellings([rained[0], saw[0], left[0]], [rained[1], saw[1], left[1]], "The water was so warm.")
  with_tool(() => {
    expect run_command(
      "--seed 1 --show tellings Ama Efua -m '{rained[0]}' --says 'Efua: all week|until 9:15'"
    ) == CommandResult { stdout: expected.stdout.replace("Abena", "Mariam") }
  })
}

test "a corrected memory makes the card that brackets would" with scenarios {
  (head, words, tail) = each(
    ("", "a goat", " ate it."),
    (`"`, "look", `!" said Mum.`),
    ("we  took ", "The Ferry", " to Gozo."),
    ("We lost (“", "Dad", "’s”) hat."),
    ("", "iPhones", " broke."),
    ("It was sea-", "green", "—nearly. We met a goat."),
  )

  view = "--show {each("sheet", "folded", "tellings")}"
  others = ["We [ran|hid].", "We swam."]
  said = ["Efua: {words.upper_ascii()}|eBay", "Ama: {words}|two  cows"]
  with_tool(() => {
    bracketed = with_says(["{head}[{words}|two cows|eBay]{tail}", others[0], others[1]], [], view)
    expect bracketed.exit_code == 0
    expect with_says(["{head}{words}{tail}", others[0], others[1]], said, view) == bracketed
  })
}

test "her version begins and ends a sentence as the words that she quotes do" with scenarios {
  memories = ["We swam. The goat bit Papa.", "We took the ferry.", "We met Mr. [Mensah|de Souza]."]
  said = ["Ama: the goat|a dog", "Efua: the ferry|a raft."]
  stdout = """
    Ama
      against Efua: We swam. A dog bit Papa.
      against Abena: We met Mr. Mensah.

    Efua
      against Ama: We swam. The goat bit Papa.
      against Abena: We took a raft.

    Abena
      against Efua: We took the ferry.
      against Ama: We met Mr. de Souza.

    """
  with_tool(() => {
    expect with_says(memories, said, "--show sisters") == CommandResult { stdout }
  })
}

test "a spare full stop isn't a difference between two sisters" with scenarios {
  typed = "Ama: the ferry|the ferry."
  with_tool(() => {
    expect with_says(["We took the ferry."], [typed])
      == blamed_on(refusal("memory 1 gives both sisters the same version"), typed)
  })
}

test "sisters who correct too much are named, and nothing is saved" with scenarios {
  memories = [gozo, lost_hat, "Papa sang all week."]
  ama = ["Ama: the ferry|a canoe", "Ama: his hat|his teeth"]
  options = "--show {each("sheet", "tellings", "sisters")} {each("", "-o card.svg")}"
  with_tool(() => {
    expect with_says(
      memories,
      [ama[0], "Abena: the ferry|a raft", "Abena: his hat|his temper", ama[1]],
      options,
    )
      == refusal(
        "Ama and Abena both correct two memories, but each pair of sisters disputes only one"
      )
    expect with_says(memories, [ama[0], ama[1], "ama: sang|slept"], options)
      == refusal("Ama corrects all three memories, but each sister disputes only two")
    expect read_file("card.svg") is none
  })
}

test "a refusal quotes the --says that's at fault" with scenarios {
  (typed, message) = each(
    ("Efua: Papa|Grandpa", "quotes words that are in your memories more than once"),
    (
      "Efua: Gozo|Malta",
      "has to quote the same words as the other sister who corrects that memory",
    ),
    ("Efua: wonderful|wet", "quotes words that aren't in any of your memories without brackets"),
    ("Efua: water|beer", "quotes words that aren't in any of your memories without brackets"),
    ("Efua: his hat|כובע", "has right-to-left letters, which would read backward on the card"),
    ("Efua: hat.|wig", "would leave its memory without a . or ! or ? to end the sentence"),
    ("Efua: |wig", "has a blank part"),
  )

  said = ["Ama: the ferry|a canoe", typed]
  with_tool(() => {
    expect with_says([gozo, lost_hat, "Papa sang all week."], said)
      == refusal("--says \"{typed}\" {message}")
  })
}

test "an invented sister or memory can't be named in a --says" with scenarios {
  options = "--seed 1 Ama Efua -m 'It rained all week.' --says"
  with_tool(() => {
    expect run_command("{options} 'Mariam: week|day'")
      == refusal(`--says "Mariam: week|day" doesn't begin with one of the names that you gave`)
    expect run_command("{options} 'Ama: low tide|dawn'").stderr.contains("aren't in any of your")
  })
}

test "two sisters can't tell a memory alike, even if one says nothing" with scenarios {
  same = "memory 2 gives both sisters the same version, with"
  with_tool(() => {
    expect with_says([gozo, lost_hat], ["Ama: Gozo|Malta", "Efua: hat|HAT"])
      == refusal("{same} --says \"Efua: hat|HAT\"")
    expect with_says([gozo, lost_hat], ["Abena: hat|Wig", "Efua: hat|wig"])
      == refusal("{same} --says \"Abena: hat|Wig\" and --says \"Efua: hat|wig\"")
  })
}

test "words and names are found with straight or curly marks, and printed as typed" with scenarios {
  memories = ["We lost Papa's hat.", "We sang “Jolene” twice.", "It rained all week."]
  said = ["Ama: Papa’s hat|Mum’s bag", `N’Deye: "Jolene"|"Vincent"`]
  words = "{repeated("-m", memories)} {repeated("--says", said)} -a '{warm_water}'"
  stdout = """
    Ama
      against Efua: We lost Mum’s bag.
      against N'Deye: It rained all week. We still laugh about it.

    Efua
      against Ama: We lost Papa's hat.
      against N'Deye: We sang “Jolene” twice.

    N'Deye
      against Efua: We sang "Vincent" twice.
      against Ama: It rained all week. We still argue about it.

    """
  with_tool(() => {
    expect run_command("--seed 5 --show sisters Ama Efua {one_argument("N'Deye")} {words}")
      == CommandResult { stdout }
  })
}

test "a curled apostrophe isn't a correction" with scenarios {
  typed = "Ama: Papa's hat|Papa’s hat"
  with_tool(() => {
    expect with_says(["We lost Papa's hat."], [typed])
      == blamed_on(refusal("memory 1 gives both sisters the same version"), typed)
  })
}

// Marks that are read aloud alike have the same `sound`.
table Mark     | text: Str | sound: Int {
  single       | "'"       | 1
  single_open  | "‘"       | 1
  single_close | "’"       | 1
  double       | `"`       | 2
  double_open  | "“"       | 2
  double_close | "”"       | 2
  low          | "„"       | 3
  angled       | "«"       | 4
}

test "wherever words or names are compared, only the curl of a mark is ignored" with scenarios {
  (mark, other_mark) = (each(Mark.all), each(Mark.all))
  (one, other) = ("N{mark.text}Deye", "N{other_mark.text}Deye")
  is_alike = mark.sound == other_mark.sound
  with_tool(() => {
    for (result, complaint) in [
      (run_command("-s 1 --show cloths {repeated("", [one, other])}"), "are both called"),
      (with_says(["We met [{one}|{other}]."], []), "same version"),
      (with_says(["We met [Jo|{one}|{other}]."], []), "same version"),
      (with_says(["We met {one}."], ["Ama: {one}|{other}"]), "same version"),
      (with_says(["We met Jo."], ["Ama: Jo|{one}", "Efua: Jo|{other}"]), "same version"),
      (with_says(["We met {one}.", "{other} ran."], ["Ama: {one}|Jo"]), "more than once"),
      (with_says(["We swam[.|. {one} sang.]", "[We ate.|{other} sang. We ate.]"], []), "same hol"),
    ] {
      expect result.exit_code == if is_alike { 2 } else { 0 }
      expect result.stderr.contains(complaint) == is_alike
    }
  })
}

test "wherever words or names are looked for, only the curl of a mark is ignored" with scenarios {
  (mark, other_mark) = (each(Mark.all), each(Mark.all))
  (given, wanted) = ("N{mark.text}Deye", "N{other_mark.text}Deye")
  with_tool(() => {
    for options in [
      "{repeated("--says", ["{wanted}: hat|wig"])} -m '{lost_hat}'",
      "{repeated("--says", ["Ama: {wanted}|Jo"])} {repeated("-m", ["We met {given}."])}",
      repeated("--wears", ["{wanted}: green"]),
    ] {
      result = run_command("-s 1 --show sisters Ama {one_argument(given)} {options}")
      expect result.exit_code == if mark.sound == other_mark.sound { 0 } else { 2 }
      expect given == wanted or not result.stdout.contains(wanted)
    }
  })
}

test "a --says that makes two orders read the same is refused" with scenarios {
  typed = "Efua: swam.|swam. We sang."
  with_tool(() => {
    expect with_says(["We swam.", "[We ate.|We sang. We ate.]"], [typed])
      == blamed_on(refusal("two folding orders would tell the same holiday"), typed)
  })
}

test "a --says changes nothing that the seed invents" (seed: u32) with scenarios {
  // The seed's picks depend on whether a memory has a known thing, and an invented memory never
  // repeats the detail of one that was given.
  (remembered, words) = each(
    ("It rained all week.", "all week"),
    (`Dad said, "Bring the map!"`, "the map"),
    ("We were chased by a crab.", "chased"),
    ("We saw a turtle.", "a turtle"),
  )

  options = "--seed {seed} --show tellings Ama -m {one_argument(remembered)}"
  with_tool(() => {
    plain = run_command(options).stdout.lines().map(line => "{line}")
    said = run_command("{options} --says 'Ama: {words}|Gozo'").stdout.lines().map(line => "{line}")

    // Ama lies highest in the last order, so the first memory is her version.
    invented =
      said[16].strip_prefix("  {remembered.replace(words, "Gozo")} ") else panic("{said[16]}")
    expect said[15] == plain[15] and plain[16].ends_with(invented)
  })
}

fn wearing(ama: Str, efua: Str, abena: Str) -> CommandResult {
  CommandResult { stdout: "Ama: {ama}\nEfua: {efua}\nAbena: {abena}\n" }
}

test "each sister's cloth is named, eldest first" with scenarios {
  with_tool(() => {
    expect run_command("--seed 5 --show cloths Ama Efua Abena")
      == wearing("pink fans", "orange cowries", "teal leaves")
    expect run_command("--seed 5 --show cloths Ama").stdout
      == "Ama: pink fans\nAmara: orange cowries\nNia: teal leaves\n"
  })
}

fn with_wears(seed: u32, worn: [Str], options: Str = "--show cloths") -> CommandResult {
  run_command("--seed {seed} Ama Efua Abena {repeated("--wears", worn)} {options}")
}

test "a sister keeps her motif, on the colour that she chose" with scenarios {
  all_three = ["Abena: red", "Ama: blue", "Efua: orange"]
  raft = "--show cloths -m '{gozo}' --says 'Abena: the ferry|a raft'"
  with_tool(() => {
    expect with_wears(5, ["Abena: green"]) == wearing("pink fans", "orange cowries", "green leaves")
    expect with_wears(4, all_three) == wearing("blue cowries", "orange leaves", "red ripples")
    expect with_wears(4, [" efua :  BLUE "], raft)
      == wearing("pink cowries", "blue leaves", "yellow ripples")
  })
}

test "a sister whose family of colours is taken gets the seed's pick that's left" with scenarios {
  color = each("pink", "red")
  with_tool(() => {
    expect with_wears(5, ["Abena: {color}"])
      == wearing("teal fans", "orange cowries", "{color} leaves")
    expect with_wears(5, ["Abena: {color}", "Efua: blue"])
      == wearing("orange fans", "blue cowries", "{color} leaves")
  })
}

test "a --wears leaves the invented sisters and their memories" with scenarios {
  stdout = """
    Ama
      against Amara: We crossed the lagoon on a raft.
      against Nia: We stayed up until moonrise.

    Amara
      against Ama: We crossed the lagoon on tiptoe.
      against Nia: We taught a parrot to say grace.

    Nia
      against Amara: We taught a parrot to tell lies.
      against Ama: We stayed up until the cocks crowed.

    """
  with_tool(() => {
    expect run_command("--seed 5 --show sisters Ama --wears 'Ama: red'") == CommandResult { stdout }
  })
}

test "a --wears changes no word" (seed: u32, palette: wax.Palette) with scenarios {
  options = "--seed {seed} --show tellings Ama -m 'We met a goat.'"
  with_tool(() => {
    expect run_command("{options} --wears 'Ama: {palette.everyday_name}'")
      == CommandResult { stdout: run_command(options).stdout }
  })
}

test "every view quotes the --wears that's at fault, and saves nothing" with scenarios {
  seven = "red, pink, yellow, orange, blue, teal, green"
  too_like = `is too like --wears "Abena: green": each sister has colours of her own, `
    + "so only one can wear blue or teal or green"
  (typed, message) = each(
    ("Ama red", "needs a name, a colon and a colour, as in Ama: green"),
    ("Esi: green", "doesn't begin with one of the names that you gave"),
    ("Abena: purple", "needs one of these colours after its colon: {seven}"),
    ("Abena: blue", "is her second choice of colour"),
    ("Ama: green", too_like[..]),
    ("Ama: teal", too_like[..]),
  )

  options = "--show {each(View.all).name} {each("", "-o card.svg")}"
  with_tool(() => {
    expect with_wears(5, ["Abena: green", typed], options)
      == refusal("--wears \"{typed}\" {message}")
    expect read_file("card.svg") is none
  })
}

test "a wrong --wears is refused by itself, and before two that are too alike" with scenarios {
  typed = each("Abena: purple", "Esi: green")
  with_tool(() => {
    refused = with_wears(5, [typed])
    expect refused.exit_code == 2 and refused.stderr.contains(typed)
    expect with_wears(5, ["Ama: red", "Efua: pink", typed]) == refused
  })
}

test "an invented sister can't be named in a --wears" with scenarios {
  with_tool(() => {
    expect run_command("--seed 5 Ama --wears 'Nia: green'")
      == refusal(`--wears "Nia: green" doesn't begin with one of the names that you gave`)
  })
}
