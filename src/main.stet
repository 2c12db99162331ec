import cli
import io
import system
import ./memory
import ./story { Story }

// Makes a folding card on which three sisters correct one holiday story.
data Options {
  names: List<Text>,     // the three sisters, eldest first
  memories: List<Text>,  // a sentence they dispute, such as "We met [a goat|two goats]."
  agreed: Text,          // the sentence they all remember, such as "The water was warm."
} where names.size == 3, "give three names", memories.size == 3, "give three memories"

Options is cli.Cli {
  names as "NAME", memories as "-m --memory SENTENCE", agreed as "-a --agreed SENTENCE"
}

// Something that the user typed can't go on a card.
type Refusal { message: Text }

fn read_names(typed: [Text]) -> List<Text> {
  var names = List<Text>()
  for index, text in typed {
    name = memory.parse_words(text) catch problem {
      fail Refusal { message: "name {index + 1} {problem.message}" }
    }

    if names.any(other => memory.reading_key(other) == memory.reading_key(name)) {
      fail Refusal { message: "two sisters are both called {name}" }
    }

    names.push(name)
  }

  names
}

fn read_memories(typed: [Text]) -> List<memory.Memory> {
  var memories = List<memory.Memory>()
  for index, text in typed {
    memories.push(memory.parse(text) catch problem {
      fail Refusal { message: "memory {index + 1} {problem.message}" }
    })
  }

  memories
}

fn read_agreed(typed: Str) -> Text {
  memory.parse_sentence(typed) catch problem {
    fail Refusal { message: "--agreed {problem.message}" }
  }
}

fn make(options: Options) -> Text {
  names = read_names(options.names)
  memories = read_memories(options.memories)
  story = Story {
    names: [names[0], names[1], names[2]],
    memories: [memories[0], memories[1], memories[2]],
    agreed: read_agreed(options.agreed),
  }

  story.all_tellings()
}

fn main() -> u8 {
  options = cli.read<Options>("lastword") catch e { return cli.report(e) }
  output = make(options) catch refusal {
    return io.report(2, "lastword: {system.unquoted_line(refusal.message)}")
  }

  io.with_stdout(add => add(output)) catch e { return io.report(1, "lastword: {e}") }

  0
}
