// What a sister says that she remembers, as in "Abena: the ferry|a raft".
import ./folding { Dispute, Order, Pair, Pairing, Sister }
import ./layout { TooLong }
import ./memory { Memory }
import ./typed_memory { TypedMemory }
import ./typing
import ./naming
import ./rows
import ./search
import ./story { Story }

pub table Problem | message: Str {
  bad_form        | "needs a name, a colon and two parts with | between, as in Ama: a goat|two goats"
  has_bracket     | "can't have a square bracket after its colon"
  unknown_name    | naming.unknown_name
  blank_part      | "has a blank part"
  not_found       | "quotes words that aren't in any of your memories without brackets"
  found_twice     | "quotes words that are in your memories more than once"
  lost_ending     | "would leave its memory without a . or ! or ? to end the sentence"
  second_time     | "is her second correction of that memory"
  third_sister    | "corrects a memory that the other two sisters already correct"
  other_words     | "has to quote the same words as the other sister who corrects that memory"
}

// A memory in three parts. The middle one is what a sister quotes, in the memory's own spelling.
pub data Quote { dispute: Dispute, head: Text, words: Text, tail: Text }

pub data Correction { typed: Text, sister: Sister, quote: Quote, version: Text }

// How a refusal quotes a correction.
pub fn as_option(typed: Str) -> Text { "--says \"{typed}\"" }

// Ends a refusal that's about the card, with any --says that had a part in it.
pub fn blaming(corrections: [Correction]) -> Text {
  if corrections.is_empty() { return "" }
  ", with " + corrections.map(correction => as_option(correction.typed)).join(" and ")
}

fn parse_part(typed: Str) -> Text {
  typing.parse_words(typed) catch problem {
    if problem is :blank { fail Problem.blank_part }
    fail problem
  }
}

fn find_quote(words: Str, memories: [TypedMemory]) -> Quote {
  var found: Quote? = none
  for index, typed in memories {
    text = typed.plain else continue
    for span in search.whole_words(text, words) {
      if found is not none { fail Problem.found_twice }
      found = Quote {
        dispute: Dispute.all[index],
        head: text[..span.start],
        words: text[span.start..span.end],
        tail: text[span.end..],
      }
    }
  }

  found else fail Problem.not_found
}

// Only the memory's own capital tells a new sentence from what follows "5 p.m." or "Oh!"
fn Quote.begins_sentence(self) -> Bool {
  [". ", "! ", "? "].any(ending => @head.ends_with(ending)) and typing.has_first_capital(@words)
}

// Makes her version fit between the rest of the memory's words.
fn Quote.fitted(self, version: Str) -> Text {
  unstopped = parse_part(if @tail.starts_with(".") { version.trim_suffix(".") } else { version })
  if @begins_sentence() { typing.capitalized(unstopped) } else { unstopped }
}

// The name before the colon may be in any script.
pub spec fn has_right_to_left_words(typed: Str) -> Bool {
  typed.cut(':').1 is some(rest) and typing.has_right_to_left_letter(rest)
}

// `names` and `memories` are the ones that the user typed, which have already been accepted.
pub fn parse(typed: Str, names: [Text], memories: [TypedMemory]) -> Correction {
  claim if succeeds { not has_right_to_left_words(typed) }

  named = naming.split_name(typed) else fail Problem.bad_form
  typing.check_direction(named.rest)
  if named.rest.has('[') or named.rest.has(']') { fail Problem.has_bracket }
  [quoted, hers] = named.rest.split('|').list() else fail Problem.bad_form
  sister = named.sister(names) else fail Problem.unknown_name
  words = parse_part(quoted)
  as_typed = parse_part(hers)
  quote = find_quote(words, memories)
  version = quote.fitted(as_typed)
  _ = typing.split_ending("{quote.head}{version}{quote.tail}") catch _ { fail Problem.lost_ending }
  Correction { typed, sister, quote, version }
}

pub type Corrections { pub readonly all: List<Correction> = [] }
  // Those who correct one memory quote the same words, and have one version each.
  claim every one in @all {
    every other in @all {
      if one.quote.dispute == other.quote.dispute {
        one.quote == other.quote and (one.sister != other.sister or one.version == other.version)
      }
    }
  }

pub fn Corrections.new() -> Corrections { Corrections {} }

pub fn Corrections.of(self, dispute: Dispute) -> List<Correction> {
  @all.filter(correction => correction.quote.dispute == dispute)
}

// One or two sisters may correct a memory, once each, and both have to quote the same words.
pub fn Corrections.add(edit self, take correction: Correction) {
  claim @all == if succeeds { old @all + [old correction] } else { old @all }

  earlier = @of(correction.quote.dispute)
  if earlier.any(other => other.sister == correction.sister) { fail Problem.second_time }
  if earlier.size >= 2 { fail Problem.third_sister }
  if earlier.any(other => other.quote != correction.quote) { fail Problem.other_words }
  @all.push(correction)
}

fn Corrections.is_correcting(self, sister: Sister, dispute: Dispute) -> Bool {
  @all.any(correction => correction.sister == sister and correction.quote.dispute == dispute)
}

// A memory's pair includes every sister who corrects it.
fn Corrections.allows(self, pairing: Pairing) -> Bool {
  @all.all(correction => pairing.pair(correction.quote.dispute).has(correction.sister))
}

// Why the three pairs can't have a memory each.
pub type Clash = two_memories(Pair) | all_three(Sister)

pub fn Clash.message(self, story: Story) -> Text {
  match self {
    :two_memories(pair) =>
      "{story.name(pair.elder)} and {story.name(pair.younger)} both correct two memories, "
        + "but each pair of sisters disputes only one"
    :all_three(sister) =>
      "{story.name(sister)} corrects all three memories, but each sister disputes only two"
  }
}

// Gives the first memory the earliest pair that lets the rest work, and then the second.
pub fn Corrections.pairing(self) -> Pairing {
  // The sisters are refused only if no pairing would do, and get the earliest that does.
  claim if succeeds { @allows(result) }
  claim every other: Pairing {
    if @allows(other) {
      succeeds
        and (Int(result.opening), Int(result.turning)) <= (Int(other.opening), Int(other.turning))
    }
  }

  for pair in Pair.all {
    shared = Dispute.all.count(dispute => {
      @is_correcting(pair.elder, dispute) and @is_correcting(pair.younger, dispute)
    })

    if shared >= 2 { fail Clash.two_memories(pair) }
  }

  for sister in Sister.all {
    if Dispute.all.all(dispute => @is_correcting(sister, dispute)) { fail Clash.all_three(sister) }
  }

  folding.pairings.first_where(pairing => @allows(pairing))
    else panic("only those two clashes rule out every pairing")
}

// A sister who says nothing keeps the story's version.
fn Corrections.version(self, sister: Sister, quote: Quote) -> Text {
  @of(quote.dispute).first_where(correction => correction.sister == sister)?.version
    else quote.words
}

// The two sisters of this memory would tell it alike.
pub data SameVersion { dispute: Dispute }

pub fn SameVersion.message(self, corrections: Corrections) -> Text {
  "memory {Int(@dispute) + 1} {memory.Problem.no_disagreement.message}"
    + blaming(corrections.of(@dispute))
}

fn Corrections.memory(self, story: Story, dispute: Dispute, pair: Pair) -> Memory {
  quote = @of(dispute).first()?.quote else return story.memory(dispute)
  elder = @version(pair.elder, quote)
  younger = @version(pair.younger, quote)
  memory.assemble(quote.head, [quote.words, elder, younger], quote.tail) catch e {
    if e is not memory.Problem(:no_disagreement) {
      panic("each version has been checked by itself")
    }

    fail SameVersion { dispute }
  }
}

spec fn shows(story: Story, order: Order, correction: Correction) -> Bool {
  Quote { dispute, head, tail, .. } = correction.quote
  voice = order.voice_at(:detail(dispute), story.pairing)
  voice == :sister(correction.sister)
    and story.detail(dispute, voice) == memory.on_patch(head, correction.version, tail)
}

// Pairs the sisters, and gives each corrected memory their versions.
pub fn Corrections.apply(self, story: Story) -> Story {
  // Whenever a sister is folded last, the card shows each of her versions, on her own patch.
  claim if succeeds {
    every correction in @all {
      every order: Order {
        if order.last == correction.sister { shows(result, order, correction) }
      }
    }
  }

  // Nothing else changes, apart from who disputes the other memories.
  claim if succeeds {
    result.names == story.names and result.agreed == story.agreed and every dispute: Dispute {
      if @of(dispute).is_empty() { result.memory(dispute) == story.memory(dispute) }
    }
  }

  pairing = @pairing()
  memories = [
    @memory(story, :opening, pairing.opening),
    @memory(story, :turning, pairing.turning),
    @memory(story, :closing, pairing.closing),
  ]

  Story { ..story, memories, pairing }
}

// The corrections that had a part in making the corrected story too long. For a row, those are the
// ones whose quoted words or version can't fit on it.
pub fn Corrections.at_fault(self, too_long: TooLong, story: Story) -> List<Correction> {
  match too_long {
    :memories => @all
    :row(dispute) => @of(dispute).filter(correction => {
      rows.is_version_too_wide(story.detail(dispute, :story))
        or rows.is_version_too_wide(story.detail(dispute, :sister(correction.sister)))
    })
    :agreed | :name(_) => []
  }
}
