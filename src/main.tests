// What the tests in command/ share. They run the real main on a simulated machine, and have a file
// for each feature.
import shlex
import server/scenarios { CommandResult, read_file, run_command, write_file }

pub fn with_tool(scene: fn()) { scenarios.run(main, autostart: false, scene) }

pub const warm_water = "The water was warm."

// A command line. Unless a test says otherwise, it prints the tellings of Ama, Efua and Abena.
pub data Command {
  names: List<Text> = ["Ama", "Efua", "Abena"],
  memories: List<Text> = [],
  says: List<Text> = [],
  wears: List<Text> = [],
  agreed: Text? = warm_water,
  seed: u32? = 1,
  show: Text? = "tellings",
  out: Text? = none,
}

// The command with no arguments at all.
pub const bare = Command { names: [], agreed: none, seed: none, show: none }

// Every word of this card is given, so nothing is invented.
pub const holiday = Command {
  memories: [
    "We took [the ferry|a boat|a raft].",
    "We met [a goat|two goats].",
    "[Dad|Mum|Nana] sang.",
  ],
}

pub fn Command.run(self) -> CommandResult {
  var words = copy @names
  for text in @memories { words.append(["-m", text]) }
  for text in @says { words.append(["--says", text]) }
  for text in @wears { words.append(["--wears", text]) }
  if @agreed is some(text) { words.append(["--agreed", text]) }
  if @seed is some(seed) { words.append(["--seed", "{seed}"]) }
  if @show is some(view) { words.append(["--show", view]) }
  if @out is some(file) { words.append(["-o", file]) }
  run_command(shlex.join(words.map(word => word[..])))
}

// What Ama, Efua and Abena's card prints, given each memory as its elder and younger sister tell
// it.
pub fn tellings(elder: [Str; 3], younger: [Str; 3], agreed: Str = warm_water) -> CommandResult {
  ending = "gets the last word: {agreed}"
  stdout = """
    Ama, then Efua, then Abena
      {younger[0]} {younger[1]} {younger[2]} Abena {ending}

    Ama, then Abena, then Efua
      {younger[0]} {elder[1]} {younger[2]} Efua {ending}

    Efua, then Ama, then Abena
      {elder[0]} {younger[1]} {younger[2]} Abena {ending}

    Efua, then Abena, then Ama
      {elder[0]} {younger[1]} {elder[2]} Ama {ending}

    Abena, then Ama, then Efua
      {younger[0]} {elder[1]} {elder[2]} Efua {ending}

    Abena, then Efua, then Ama
      {elder[0]} {elder[1]} {elder[2]} Ama {ending}

    """
  CommandResult { stdout }
}

pub fn refusal(message: Str) -> CommandResult {
  CommandResult { exit_code: 2, stderr: "lastword: {message}\n" }
}

// The same refusal, when it ends by quoting a --says.
pub fn blamed_on(refused: CommandResult, typed: Str) -> CommandResult {
  CommandResult { ..refused, stderr: "{refused.stderr.trim()}, with --says \"{typed}\"\n" }
}

fn one_argument(text: Str) -> Text { "'" + text.replace("'", `'"'"'`) + "'" }

fn repeated(option: Str, values: [Str]) -> Text {
  values.map(value => "{option} {one_argument(value)}").join(" ")
}

fn with_says(memories: [Str], said: [Str], options: Str = "--show tellings") -> CommandResult {
  words = "{repeated("-m", memories)} {repeated("--says", said)} -a '{warm_water}'"
  run_command("--seed 1 Ama Efua Abena {words} {options}")
}

const gozo = "We took the ferry to Gozo."
const lost_hat = "Papa lost his hat."

test "words and names are found with straight or curly marks, and printed as typed" with scenarios {
  memories = ["We lost Papa's hat.", "We sang “Jolene” twice.", "It rained all week."]
  said = ["Ama: Papa’s hat|Mum’s bag", `N’Deye: "Jolene"|"Vincent"`]
  words = "{repeated("-m", memories)} {repeated("--says", said)} -a '{warm_water}'"
  stdout = """
    Ama
      against Efua: We lost Mum’s bag.
      against N'Deye: It rained all week. We still laugh about it.

    Efua
      against Ama: We lost Papa's hat.
      against N'Deye: We sang “Jolene” twice.

    N'Deye
      against Efua: We sang "Vincent" twice.
      against Ama: It rained all week. We still argue about it.

    """
  with_tool(() => {
    expect run_command("--seed 5 --show sisters Ama Efua {one_argument("N'Deye")} {words}")
      == CommandResult { stdout }
  })
}

test "a curled apostrophe isn't a correction" with scenarios {
  typed = "Ama: Papa's hat|Papa’s hat"
  with_tool(() => {
    expect with_says(["We lost Papa's hat."], [typed])
      == blamed_on(refusal("memory 1 gives both sisters the same version"), typed)
  })
}

// Marks that are read aloud alike have the same `sound`.
table Mark     | text: Str | sound: Int {
  single       | "'"       | 1
  single_open  | "‘"       | 1
  single_close | "’"       | 1
  double       | `"`       | 2
  double_open  | "“"       | 2
  double_close | "”"       | 2
  low          | "„"       | 3
  angled       | "«"       | 4
}

test "wherever words or names are compared, only the curl of a mark is ignored" with scenarios {
  (mark, other_mark) = (each(Mark.all), each(Mark.all))
  (one, other) = ("N{mark.text}Deye", "N{other_mark.text}Deye")
  is_alike = mark.sound == other_mark.sound
  with_tool(() => {
    for (result, complaint) in [
      (run_command("-s 1 --show cloths {repeated("", [one, other])}"), "are both called"),
      (with_says(["We met [{one}|{other}]."], []), "same version"),
      (with_says(["We met [Jo|{one}|{other}]."], []), "same version"),
      (with_says(["We met {one}."], ["Ama: {one}|{other}"]), "same version"),
      (with_says(["We met Jo."], ["Ama: Jo|{one}", "Efua: Jo|{other}"]), "same version"),
      (with_says(["We met {one}.", "{other} ran."], ["Ama: {one}|Jo"]), "more than once"),
      (with_says(["We swam[.|. {one} sang.]", "[We ate.|{other} sang. We ate.]"], []), "same hol"),
    ] {
      expect result.exit_code == if is_alike { 2 } else { 0 }
      expect result.stderr.contains(complaint) == is_alike
    }
  })
}

test "wherever words or names are looked for, only the curl of a mark is ignored" with scenarios {
  (mark, other_mark) = (each(Mark.all), each(Mark.all))
  (given, wanted) = ("N{mark.text}Deye", "N{other_mark.text}Deye")
  with_tool(() => {
    for options in [
      "{repeated("--says", ["{wanted}: hat|wig"])} -m '{lost_hat}'",
      "{repeated("--says", ["Ama: {wanted}|Jo"])} {repeated("-m", ["We met {given}."])}",
      repeated("--wears", ["{wanted}: green"]),
    ] {
      result = run_command("-s 1 --show sisters Ama {one_argument(given)} {options}")
      expect result.exit_code == if mark.sound == other_mark.sound { 0 } else { 2 }
      expect given == wanted or not result.stdout.contains(wanted)
    }
  })
}

fn wearing(ama: Str, efua: Str, abena: Str) -> CommandResult {
  CommandResult { stdout: "Ama: {ama}\nEfua: {efua}\nAbena: {abena}\n" }
}

test "each sister's cloth is named, eldest first" with scenarios {
  with_tool(() => {
    expect run_command("--seed 5 --show cloths Ama Efua Abena")
      == wearing("pink fans", "orange cowries", "teal leaves")
    expect run_command("--seed 5 --show cloths Ama").stdout
      == "Ama: pink fans\nAmara: orange cowries\nNia: teal leaves\n"
  })
}

fn with_wears(seed: u32, worn: [Str], options: Str = "--show cloths") -> CommandResult {
  run_command("--seed {seed} Ama Efua Abena {repeated("--wears", worn)} {options}")
}

test "a sister keeps her motif, on the colour that she chose" with scenarios {
  all_three = ["Abena: red", "Ama: blue", "Efua: orange"]
  raft = "--show cloths -m '{gozo}' --says 'Abena: the ferry|a raft'"
  with_tool(() => {
    expect with_wears(5, ["Abena: green"]) == wearing("pink fans", "orange cowries", "green leaves")
    expect with_wears(4, all_three) == wearing("blue cowries", "orange leaves", "red ripples")
    expect with_wears(4, [" efua :  BLUE "], raft)
      == wearing("pink cowries", "blue leaves", "yellow ripples")
  })
}

test "a sister whose family of colours is taken gets the seed's pick that's left" with scenarios {
  color = each("pink", "red")
  with_tool(() => {
    expect with_wears(5, ["Abena: {color}"])
      == wearing("teal fans", "orange cowries", "{color} leaves")
    expect with_wears(5, ["Abena: {color}", "Efua: blue"])
      == wearing("orange fans", "blue cowries", "{color} leaves")
  })
}

test "a --wears leaves the invented sisters and their memories" with scenarios {
  stdout = """
    Ama
      against Amara: We crossed the lagoon on a raft.
      against Nia: We stayed up until moonrise.

    Amara
      against Ama: We crossed the lagoon on tiptoe.
      against Nia: We taught a parrot to say grace.

    Nia
      against Amara: We taught a parrot to tell lies.
      against Ama: We stayed up until the cocks crowed.

    """
  with_tool(() => {
    expect run_command("--seed 5 --show sisters Ama --wears 'Ama: red'") == CommandResult { stdout }
  })
}

test "a --wears changes no word" (seed: u32, palette: wax.Palette) with scenarios {
  options = "--seed {seed} --show tellings Ama -m 'We met a goat.'"
  with_tool(() => {
    expect run_command("{options} --wears 'Ama: {palette.everyday_name}'")
      == CommandResult { stdout: run_command(options).stdout }
  })
}

test "every view quotes the --wears that's at fault, and saves nothing" with scenarios {
  seven = "red, pink, yellow, orange, blue, teal, green"
  too_like = `is too like --wears "Abena: green": each sister has colours of her own, `
    + "so only one can wear blue or teal or green"
  (typed, message) = each(
    ("Ama red", "needs a name, a colon and a colour, as in Ama: green"),
    ("Esi: green", "doesn't begin with one of the names that you gave"),
    ("Abena: purple", "needs one of these colours after its colon: {seven}"),
    ("Abena: blue", "is her second choice of colour"),
    ("Ama: green", too_like[..]),
    ("Ama: teal", too_like[..]),
  )

  options = "--show {each(View.all).name} {each("", "-o card.svg")}"
  with_tool(() => {
    expect with_wears(5, ["Abena: green", typed], options)
      == refusal("--wears \"{typed}\" {message}")
    expect read_file("card.svg") is none
  })
}

test "a wrong --wears is refused by itself, and before two that are too alike" with scenarios {
  typed = each("Abena: purple", "Esi: green")
  with_tool(() => {
    refused = with_wears(5, [typed])
    expect refused.exit_code == 2 and refused.stderr.contains(typed)
    expect with_wears(5, ["Ama: red", "Efua: pink", typed]) == refused
  })
}

test "an invented sister can't be named in a --wears" with scenarios {
  with_tool(() => {
    expect run_command("--seed 5 Ama --wears 'Nia: green'")
      == refusal(`--wears "Nia: green" doesn't begin with one of the names that you gave`)
  })
}
