import random
import ./folding
import ./memory
import ./stock

fn story_of(sentences: [Text]) -> Story {
  var rng = random.new(0)
  memories = sentences.map(text => memory.parse(text) catch _ { panic("a malformed memory") })
  stock.complete(stock.Given { memories }, edit rng)
}

// Reads the patches in order, with the story's own details, and checks that each holds its words.
fn read_back(told: Story, rows: Rows) -> Text {
  var parts = List<Text>()
  for patch in rows.patches {
    room = patch.box.width() - 2 * side_padding
    match patch.content {
      :linking(words) => {
        expect linking_font(rows.size).width(words) <= room
        parts.push(words)
      }
      :detail(dispute) => {
        pair = told.pairing.pair(dispute)
        voices: List<folding.Voice> = [:story, :sister(pair.elder), :sister(pair.younger)]
        font = detail_font(rows.size)
        expect voices.all(voice => font.width(told.detail(dispute, voice)) <= room)
        parts.push(told.detail(dispute, :story))
      }
    }
  }

  parts.join(" ")
}

test "an invented memory has a row to itself" (seed: u32) {
  var rng = random.new(seed)
  rows = arrange(stock.complete(stock.Given {}, edit rng)) else panic("it doesn't fit")
  expect Set.of(rows.patches.map(patch => patch.box.top)).size == 3
}

type WordCount = Int where 0 <= it <= 14

test "no word is lost, moved or left without room" (counts: [(WordCount, WordCount); 3]) {
  words = "I saw Wonderful jam by a wobbly ill MULE on the 3rd pier again".words().list()
  told = story_of(counts.map(((before, after)) => {
    "{words[..before].join(" ")} [x|a Mammoth|two] {words[14 - after..].join(" ")}".trim() + "."
  }))

  rows = arrange(told) else {
    expect counts.sum(((before, after)) => before + after) > 50
    return
  }

  expect read_back(told, rows)
    == told.memories.map(one => one.sentence_with(one.versions.original)).join(" ")
}

test "a word or a detail that's wider than the card is refused" {
  long = "w".repeat(60)
  expect arrange(story_of([each("We {long} [a|b].", "We [a|{long}].")])) is none
}
