import ./typed_memory

// The memory as the story, the elder sister and the younger sister tell it.
fn versions_told(typed: Str, position: Int = 0, seed: u32 = 0) -> List<Text> {
  var rng = random.new(seed)
  remembered = typed_memory.parse(typed, position, edit rng).memory
  memory.Versions { original, elder, younger } = remembered.versions
  [original, elder, younger].map(version => remembered.sentence_with(version))
}

fn as_the_younger_tells(typed: Str) -> Text { versions_told(typed)[2] }

test "a thing that the sisters know is corrected" {
  expect as_the_younger_tells("we took the ferry to Gozo.") == "We took the mail boat to Gozo."
  expect as_the_younger_tells("We met a goat!") == "We met a small donkey!"
  for swap in swaps {
    versions = swap.split('|').list()
    expect as_the_younger_tells("We saw {versions[0]}.") == "We saw {versions[2]}."
  }
}

test "where a swap could break the grammar, they dispute a sentence of their own" {
  words = each("There was a goat", "We met a goat herder", "A goat bit us", "We saw a goatee")
  expect as_the_younger_tells("{words}.") == "{words}. We sulked."
}

test "each place has its own sentence, in the story's version and the two sisters'" (seed: u32) {
  (position, expected) = each(
    (0, ["We smiled.", "We cheered.", "We sulked."]),
    (1, ["It was fine.", "It was wonderful.", "It was dreadful."]),
    (2, ["We still talk about it.", "We still laugh about it.", "We still argue about it."]),
  )

  expect versions_told("We swam.", position, seed) == expected.map(added => "We swam. {added}")
}

test "brackets are obeyed, and half-written ones are refused" {
  expect as_the_younger_tells("We [fed|met] a goat.") == "We met a goat."
  expect as_the_younger_tells(each("We fed|met a goat.", "We [fed a goat.")) fails :bad_brackets
  expect as_the_younger_tells("the ferry") fails :not_a_sentence
}

test "one thing doesn't become several where the sentence speaks of one" {
  typed = each(
    "We ate half a crab.",
    "Here comes a goat!",
    "We found a dog by itself.",
    "Sadly the beach at Busua wasn't open.",
    "We heard that a goat on the hill eats hats.",
  )

  expect as_the_younger_tells(typed) == "{typed} We sulked."
}

// Each version of a known thing is a or an something, or else it's listed here.
const plurals: List<Text> = ["two goats", "three dogs", "six crabs", "the tickets", "the rocks"]

const singulars: List<Text> = [
  "the ferry", "the mail boat", "the bus", "Uncle’s taxi", "the train", "the wrong train",
  "the car", "the van", "the goat", "the donkey", "the map", "the menu", "the tent",
  "the boathouse", "the wrong tent", "the beach", "the pier",
]

test "the tests know the number of every version" {
  version = each(swaps.flat_map(swap => swap.split('|').list()))
  is_one = version.starts_with("a ") or version.starts_with("an ") or singulars.has(version)
  expect is_one != plurals.has(version)
}

// These are proper sentences only if there's one thing in place of the _.
fn sentences_about_one() -> List<Text> {
  var sentences: List<Text> = [
    "We ate half _.",
    "What _!",
    "We never saw such _.",
    "We passed many _.",
    "We saw quite _.",
    "Here comes _!",
    "On the hill stands _.",
    "There seems to be _.",
    "There wasn't _ in sight.",
    "Isn’t that _?",
    "We saw _ in town, a big one.",
  ]

  for place in ["on the hill", "at Busua", "by the old palms"] {
    for verb in ["is", "was", "isn't", "wasn’t", "hasn't", "doesn't", "goes", "always smells"] {
      for opening in ["Sadly", "We heard that", "We swam, but", "We hear"] {
        sentences.push("{opening} _ {place} {verb}.")
      }

      sentences.push("We saw _ {place} that {verb}.")
    }

    for pronoun in ["itself", "himself", "herself", "its own", "his own", "her own"] {
      sentences.push("We found _ {place} by {pronoun}.")
    }
  }

  sentences
}

test "no telling has several things where the grammar needs one" {
  known = each(swaps).cut('|').0
  for sentence in sentences_about_one() {
    for told in versions_told(sentence.replace("_", known)) {
      expect not plurals.any(plural => told.contains(plural))
    }
  }
}

test "every known thing is corrected in an ordinary memory" {
  versions = each(swaps).split('|').list()
  sentence = each(
    "We saw _.",
    "One day James and the girls ran to _!",
    "We ate chips by _.",
    "Papa waited for _ at the docks.",
    "We passed _ on the way to Las Palmas with our cousins.",
    "We saw _ across the grass in front of us.",
    "I think _ on the hill vanished.",
  )

  expect versions_told(sentence.replace("_", versions[0]))
    == versions.map(version => sentence.replace("_", version))
}

test "a known thing in any other place is kept, even where a correction would do no harm" {
  sentence = each(
    "One day James and the girls found _!",
    "Papa showed us _ at the docks.",
    "Then _ on the hill vanished.",
    "We met Billy _ with _.",
  )

  typed = sentence.replace("_", each(swaps).cut('|').0)
  expect as_the_younger_tells(typed) == "{typed} We sulked."
}

// What may stand between two spaces, on the way to a known thing.
table Lead      | text: Str  | is_word: Bool | is_preposition: Bool {
  verb          | "met"      | true          | false
  contraction   | "didn't"   | true          | false
  hyphenated    | "re-took"  | true          | false
  name          | "Billy"    | true          | false
  accented      | "Adébáyọ̀"  | true          | false
  price         | "£5"       | false         | false
  two_words     | "met—Jo"   | false         | false
  we            | "We"       | true          | false
  unlisted      | "under"    | true          | false
  longer        | "onto"     | true          | false
  accent_before | "Ẹ̀to"      | true          | false
  compound      | "drive-in" | true          | false
  possessed     | "d’in"     | true          | false
  paused        | "in,"      | false         | false
  stopped       | "swam."    | false         | false
  dash          | "-"        | false         | false
  plain         | "with"     | true          | true
  capital       | "On"       | true          | true
  shouted       | "AT"       | true          | true
  aside         | "(by"      | true          | true
  after_dash    | "home—to"  | true          | true
}

table Subject | text: Str | is_ours: Bool {
  we          | "We"      | true
  i           | "I"       | true
  small       | "we"      | true
  aside       | "(We"     | true
  shouted     | "WE"      | false
  paused      | "We,"     | false
  contraction | "We've"   | false
  longer      | "Wendy"   | false
  other       | "They"    | false
}

type Leads = List<Lead> where it.size <= 3

fn is_corrected_after(opening: Str, known: Str) -> Bool {
  told = versions_told("{opening} {known}.")
  is_whole = told.all(sentence => sentence.contains(" {known}. We "))
  expect is_whole or told.all(sentence => not sentence.contains("{known}. We "))
  not is_whole
}

test "a known thing is corrected only after a preposition, or after We or I and one word" (
  subject: Subject,
  leads: Leads,
) {
  opening = ([subject.text] + leads.map(lead => lead.text)).join(" ")
  is_allowed = leads.last() is some(last)
    and (last.is_preposition or (subject.is_ours and leads.size == 1 and last.is_word))
  for swap in swaps {
    expect is_corrected_after(opening, swap.cut('|').0) == is_allowed
  }
}

test "each of the nine prepositions leads to a correction, in any case and in any place" {
  word = each("across", "at", "by", "for", "from", "in", "on", "to", "with")
  opening = "{each("", "Papa ", "Papa and Mama ran ")}{each(word, word.upper_ascii())}"
  expect is_corrected_after(opening, "the bus")
}

const typed_quotes: List<Text> = [`"`, "“", "”", "„", "‘", "«", "»", "'"]

test "a memory with a quotation mark anywhere is told word for word" {
  known = each(swaps).cut('|').0

  // The _ is the known thing, and the * is the mark.
  for sentence in [
    "*We saw _.",
    "Dad said *we saw _!",
    "Dad said:*we saw _!",
    "Dad said (*we saw _!)",
    "We sang *Jolene by _.",
    "We didn't see _ at *Busua.",
    "Dad said *we sat by _!",
    "Dad said:*we sat by _!",
    "Dad said (*we sat by _!)",
    "We didn't sit by _ at *Busua.",
    "We saw _ at Busua,* said Dad.",
    "We saw _ at 🐐* beach.",
  ] {
    for mark in typed_quotes {
      typed = sentence.replace("_", known).replace("*", mark)
      expect versions_told(typed).all(told => told.starts_with("{typed} "))
    }
  }
}

test "a closing quote counts by itself, and only a straight one can be an apostrophe" {
  typed = each(
    "We saw a goat.{each(`"`, "”", "»", "'")}",
    "We saw a goat at Busua{each(typed_quotes.filter(mark => mark != "'"))} beach.",
  )

  expect as_the_younger_tells(typed) == "{typed} We sulked."
}

test "an apostrophe doesn't stop a correction" {
  owner = each("the twins'", "the twins’", "O'Neil", "’Enry", "the 1990'", "José'", "Adébáyọ̀'")
  expect as_the_younger_tells("We took the ferry with {owner} bags.")
    == "We took the mail boat with {owner} bags."
}

// Says whether reading this memory moves the seed on, which it may do by only one draw.
fn takes_a_draw(typed: Str) -> Bool {
  var used = random.new(5), untouched = random.new(5), drawn_once = random.new(5)
  _ = typed_memory.parse(typed, 0, edit used)
  _ = drawn_once.below(2)
  next = used.next()
  if next == untouched.next() { return false }
  expect next == drawn_once.next()
  true
}

test takes_a_draw {
  "We saw [a turtle|a shark]."             => false
  "We met a goat."                         => false
  "We met Billy the goat."                 => false
  `Dad said, "Bring the map!"`             => false
  "We met a goat herder and Jim the goat." => false
  "It rained all week."                    => true
  `Dad asked, "Are we lost?"`              => true
  "We met a goat herder."                  => true
  `"We met a goat herder."`                => true
  "There was a goat."                      => true
  "We ate half a crab."                    => true
  "We saw a goat on the hill that eats."   => true
}
