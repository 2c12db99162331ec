import cli
import io
import random
import system
import ./layout { Layout }
import ./lists
import ./memory
import ./naming
import ./preview
import ./says { Corrections }
import ./sheet
import ./stock
import ./story { Story }
import ./typed_memory { TypedMemory }
import ./typing
import ./wax { Cloth }
import ./wears { Choices }

// Makes a folding card on which three sisters correct one holiday story.
// It invents whatever you leave out.
data Options {
  names: List<Text>,     // up to three sisters, eldest first
  memories: List<Text>,  // up to three that they dispute, such as "We met [a goat|two goats]."
  says: List<Text>,      // one sister's correction, such as "Ama: a goat|two goats"
  wears: List<Text>,     // one sister's colour, such as "Ama: green"
  agreed: Text?,         // the one that they all remember, such as "The water was warm."
  seed: u64?,            // the same number makes the same card again
  show: View = :sheet,   // the sheet, six foldings, their words, or each sister's words or cloth
  out: cli.File?,        // save it here, and don't print it
}
  where names.size <= 3, "a card has only three sisters",
    memories.size <= 3, "a card has three disputed memories, and one more that's --agreed"

Options is cli.Cli {
  names as "NAME",
  memories as "-m --memory SENTENCE",
  says as "--says CORRECTION",
  wears as "--wears CHOICE",
  agreed as "-a --agreed SENTENCE",
  seed as "-s --seed N",
  show as "--show",
  out as "-o --out FILE"
}

type View = sheet | folded | tellings | sisters | cloths

// A seed that the program chooses is short enough to type in again.
const fresh_seeds = 1_000_000

// Something that the user typed can't go on a card. The module that finds the fault words it, and
// the functions below add which argument it's in.
type Refusal { message: Text }

fn read_names(typed: [Text]) -> List<Text> {
  naming.parse_names(typed) catch problem { fail Refusal { message: problem.message() } }
}

fn read_memories(typed: [Text], edit rng: random.Rng) -> List<TypedMemory> {
  claim if succeeds {
    every text in typed { not typing.has_right_to_left_letter(text) }
  }

  var memories = List<TypedMemory>()
  for index, text in typed {
    memories.push(typed_memory.parse(text, index, edit rng) catch e {
      message = match e {
        memory.Problem(problem) => problem.message
        typing.Problem(problem) => problem.message
      }

      fail Refusal { message: "memory {index + 1} {message}" }
    })
  }

  memories
}

fn read_agreed(typed: Text?) -> Text? {
  text = try typed
  typing.parse_sentence(text) catch problem {
    fail Refusal { message: "--agreed {problem.message}" }
  }
}

fn read_says(options: Options, memories: [TypedMemory]) -> Corrections {
  claim if succeeds {
    every text in options.says { not says.has_right_to_left_words(text) }
  }

  var corrections = Corrections()
  for text in options.says {
    corrections.add(says.parse(text, options.names, memories)) catch e {
      message = match e {
        says.Problem(problem) => problem.message
        typing.Problem(problem) => problem.message
      }

      fail Refusal { message: "{says.as_option(text)} {message}" }
    }
  }

  corrections
}

fn correct(story: Story, corrections: Corrections) -> Story {
  corrections.apply(story) catch e {
    message = match e {
      says.Clash(clash) => clash.message(story)
      says.SameVersion(same) => same.message(corrections)
    }

    fail Refusal { message }
  }
}

fn lay_out(story: Story, corrections: Corrections) -> Layout {
  Layout(story) catch too_long {
    at_fault = corrections.at_fault(too_long, story)
    fail Refusal { message: too_long.message(story) + says.blaming(at_fault) }
  }
}

fn read_wears(options: Options) -> Choices {
  claim if succeeds {
    every text in options.wears {
      wears.parse(text, options.names) succeeds and result.all.has(wears.parse(text, options.names))
    }
  }

  var choices = Choices()
  for text in options.wears {
    choices.add(wears.parse(text, options.names)) catch problem {
      fail Refusal { message: "{wears.as_option(text)} {problem.message()}" }
    }
  }

  choices
}

fn dress(picked: [Cloth; 3], choices: Choices) -> [Cloth; 3] {
  claim if succeeds {
    every choice in choices.all { wears.is_worn(choice, result) }
  }

  claim if succeeds and wax.are_distinct(picked) { wax.are_distinct(result) }

  choices.apply(picked) catch clash { fail Refusal { message: clash.message() } }
}

spec fn are_well_dressed(cloths: [Cloth; 3], options: Options) -> Bool {
  wax.are_distinct(cloths) and every text in options.wears {
    wears.parse(text, options.names) succeeds
      and wears.is_worn(wears.parse(text, options.names), cloths)
  }
}

fn make(options: Options, seed: u64) -> Text {
  // No card is made from a sentence that would read backward on it.
  claim if succeeds {
    every text in options.memories { not typing.has_right_to_left_letter(text) }
  }

  claim if succeeds and options.agreed is some(text) { not typing.has_right_to_left_letter(text) }
  claim if succeeds {
    every text in options.says { not says.has_right_to_left_words(text) }
  }

  // In both pictures, each sister has a cloth of her own, and wears any colour that she chose.
  claim before sheet.draw(_, drawn, _) { are_well_dressed(drawn, options) }
  claim before preview.draw(_, drawn) { are_well_dressed(drawn, options) }

  var rng = random.new(seed)

  // These are chosen first, so that a seed keeps its cloths when the words are changed.
  picked = wax.choose_three(edit rng)
  names = read_names(options.names)
  memories = read_memories(options.memories, edit rng)
  agreed = read_agreed(options.agreed)
  corrections = read_says(options, memories)
  cloths = dress(picked, read_wears(options))

  // The story is invented in full and then corrected, so --says changes nothing that a seed picks.
  given = stock.Given { names, memories: memories.map(typed => typed.memory), agreed }
  layout = lay_out(correct(stock.complete(given, edit rng), corrections), corrections)
  if not layout.story.tells_six_holidays() {
    fail Refusal { message: story.same_holiday + says.blaming(corrections.all) }
  }

  match options.show {
    :sheet => sheet.draw(layout, cloths, seed)
    :folded => preview.draw(layout, cloths)
    :tellings => lists.tellings(layout.story)
    :sisters => lists.sisters(layout.story)
    :cloths => lists.cloths(layout.story, cloths)
  }
}

fn main() -> u8 {
  options = cli.read<Options>("lastword") catch e { return cli.report(e) }
  seed = options.seed else u64(Random.below(fresh_seeds))
  output = make(options, seed) catch refusal {
    return io.report(2, "lastword: {system.unquoted_line(refusal.message)}")
  }

  io.save_or_print(options.out?.path(), add => add(output)) catch e {
    return io.report(1, "lastword: {e}")
  }

  if options.seed is none {
    Log.line("lastword: to make this card again, add --seed {seed}")
  }

  0
}
