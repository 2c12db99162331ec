// What the tests in command/ share. They run the real main on a simulated machine, and have a file
// for each feature.
import shlex
import server/scenarios { CommandResult, run_command }

pub fn with_tool(scene: fn()) { scenarios.run(main, autostart: false, scene) }

// Everything that --show takes.
pub const views: List<Text> = View.all.map(view => "{view.name}")

pub const warm_water = "The water was warm."

// A command line. Unless a test says otherwise, it prints the tellings of Ama, Efua and Abena.
pub data Command {
  names: List<Text> = ["Ama", "Efua", "Abena"],
  memories: List<Text> = [],
  says: List<Text> = [],
  wears: List<Text> = [],
  agreed: Text? = warm_water,
  seed: u32? = 1,
  show: Text? = "tellings",
  out: Text? = none,
}

// The command with no arguments at all.
pub const bare = Command { names: [], agreed: none, seed: none, show: none }

// Every word of this card is given, so nothing is invented.
pub const holiday = Command {
  memories: [
    "We took [the ferry|a boat|a raft].",
    "We met [a goat|two goats].",
    "[Dad|Mum|Nana] sang.",
  ],
}

pub fn Command.run(self) -> CommandResult {
  var words = copy @names
  for text in @memories { words.append(["-m", text]) }
  for text in @says { words.append(["--says", text]) }
  for text in @wears { words.append(["--wears", text]) }
  if @agreed is some(text) { words.append(["--agreed", text]) }
  if @seed is some(seed) { words.append(["--seed", "{seed}"]) }
  if @show is some(view) { words.append(["--show", view]) }
  if @out is some(file) { words.append(["-o", file]) }
  run_command(shlex.join(words.map(word => word[..])))
}

// What Ama, Efua and Abena's card prints, given each memory as its elder and younger sister tell
// it.
pub fn tellings(elder: [Str; 3], younger: [Str; 3], agreed: Str = warm_water) -> CommandResult {
  ending = "gets the last word: {agreed}"
  stdout = """
    Ama, then Efua, then Abena
      {younger[0]} {younger[1]} {younger[2]} Abena {ending}

    Ama, then Abena, then Efua
      {younger[0]} {elder[1]} {younger[2]} Efua {ending}

    Efua, then Ama, then Abena
      {elder[0]} {younger[1]} {younger[2]} Abena {ending}

    Efua, then Abena, then Ama
      {elder[0]} {younger[1]} {elder[2]} Ama {ending}

    Abena, then Ama, then Efua
      {younger[0]} {elder[1]} {elder[2]} Efua {ending}

    Abena, then Efua, then Ama
      {elder[0]} {elder[1]} {elder[2]} Ama {ending}

    """
  CommandResult { stdout }
}

pub fn refusal(message: Str) -> CommandResult {
  CommandResult { exit_code: 2, stderr: "lastword: {message}\n" }
}

// The same refusal, when it ends by quoting a --says.
pub fn blamed_on(refused: CommandResult, typed: Str) -> CommandResult {
  CommandResult { ..refused, stderr: "{refused.stderr.trim()}, with --says \"{typed}\"\n" }
}
