// The views that are lists of words, for --show tellings, sisters and cloths.
import ./folding { Dispute, Sister }
import ./story { Story }
import ./wax { Cloth }

// Lists each order's names, from the first folded to the last, above what it tells.
pub fn tellings(story: Story) -> Text {
  folding.orders.map(order => "{story.folding_names(order)}\n  {story.telling(order)}\n").join("\n")
}

// Lists each sister's name above her two memories, as she tells them.
pub fn sisters(story: Story) -> Text {
  Sister.all.map(sister => "{story.name(sister)}\n{own_memories(story, sister)}").join("\n")
}

fn own_memories(story: Story, sister: Sister) -> Text {
  var lines = ""
  for dispute in Dispute.all {
    pair = story.pairing.pair(dispute)
    if not pair.has(sister) { continue }
    sentence = story.memory(dispute).sentence_with(story.detail(dispute, :sister(sister)))
    lines.add("  against {story.name(pair.other(sister))}: {sentence}\n")
  }

  lines
}

// Lists each sister's colour and motif.
pub fn cloths(story: Story, worn: [Cloth; 3]) -> Text {
  Sister.all.map(sister => "{story.name(sister)}: {worn[Int(sister)].description()}\n").join("")
}
