// One holiday, and how each folding order tells it.
import ./folding { Dispute, Order, Pairing, Sister, Voice }
import ./memory { Memory }
import ./typing { reading_key }

// `names` are in the order of Sister's cases, and `memories` in the order of Dispute's.
pub data Story { names: [Text; 3], memories: [Memory; 3], pairing: Pairing, agreed: Text }

pub fn Story.name(self, sister: Sister) -> Str { @names[Int(sister)] }

pub fn Story.memory(self, dispute: Dispute) -> read Memory { @memories[Int(dispute)] }

// A sister who has no part in a dispute leaves the story's version alone.
pub fn Story.detail(self, dispute: Dispute, voice: Voice) -> Str {
  versions = @memory(dispute).versions
  pair = @pairing.pair(dispute)
  match voice {
    :sister(sister) if sister == pair.elder => versions.elder
    :sister(sister) if sister == pair.younger => versions.younger
    else => versions.original
  }
}

fn Story.sentence(self, dispute: Dispute, order: Order) -> Text {
  @memory(dispute).sentence_with(@detail(dispute, order.voice_at(:detail(dispute), @pairing)))
}

fn Story.holiday(self, order: Order) -> Text {
  Dispute.all.map(dispute => @sentence(dispute, order)).join(" ")
}

// Memories that differ can still read the same end to end, if a sentence that closes one version
// of a memory also opens a version of the next.
pub fn Story.tells_six_holidays(self) -> Bool {
  Set.of(folding.orders.map(order => reading_key(@holiday(order)))).size == 6
}

// The refusal for a story that tells fewer than six holidays.
pub const same_holiday = "two folding orders would tell the same holiday"

// This follows the top sister's name, and leads up to the thing that they all remember.
pub const last_word = "gets the last word:"

pub fn Story.telling(self, order: Order) -> Text {
  "{@holiday(order)} {@name(order.last)} {last_word} {@agreed}"
}

// The story has its own version of each detail. Over it, the higher of the two sisters has hers.
pub proof fn the_higher_sister_wins(story: Story, dispute: Dispute, order: Order) {
  spec versions = story.memory(dispute).versions
  spec pair = story.pairing.pair(dispute)
  spec is_elder_higher = order.last == pair.elder or order.first == pair.younger
  claim story.detail(dispute, :story) == versions.original
  claim story.detail(dispute, order.voice_at(:detail(dispute), story.pairing))
    == if is_elder_higher { versions.elder } else { versions.younger }
}

// The name on top doesn't count as a difference. One of the three memories has to differ.
pub proof fn different_orders_tell_different_holidays(story: Story, one: Order, other: Order) {
  require one != other

  claim story.sentence(:opening, one) != story.sentence(:opening, other)
    or story.sentence(:turning, one) != story.sentence(:turning, other)
    or story.sentence(:closing, one) != story.sentence(:closing, other)
}

pub fn Story.folding_names(self, order: Order) -> Text {
  "{@name(order.first)}, then {@name(order.second)}, then {@name(order.last)}"
}
