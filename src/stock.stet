// The names and memories that stand in for any that the user leaves out.
import random { Rng }
import ./folding { Dispute }
import ./memory { Memory }
import ./typing { reading_key }
import ./story { Story }

const first_names: List<Text> = [
  "Ama", "Abena", "Efua", "Esi", "Akosua", "Adjoa", "Yaa", "Ngozi", "Amara", "Folake", "Bisi",
  "Zuri", "Imani", "Awa", "Fatou", "Mariam", "Nia", "Rosa", "Inès", "Sari", "Dewi", "Thandi",
]

// Each sentence has to make sense by itself, since its neighbours may be the user's.
const journeys: List<Text> = [
  "That summer we took [the ferry|a fishing boat|the mail boat].",
  "We rode to the sea in [a bus|a yam lorry|Uncle’s taxi].",
  "We left for the coast [at dawn|at midnight|a day late].",
  "One August, [Papa|Grandma|a nun] drove us to the sea.",
  "We reached the bay with [one bag|nine bags|no bags at all].",
  "We crossed the lagoon [by canoe|on a raft|on tiptoe].",
  "We sang [hymns|love songs|one song] all the way there.",
  "Our holiday began with [a map|a flat tyre|a wrong turn].",
  "We spent a week in [a hotel|a boathouse|a leaky tent].",
  "The trip to the island took [an hour|all day|three days].",
]

const adventures: List<Text> = [
  "On the beach we met [a goat|two goats|a small donkey].",
  "[A gull|A monkey|The wind] ran off with Mama’s hat.",
  "Under the pier we found [a coin|a gold ring|false teeth].",
  "We buried [Papa|the radio|the car keys] in the sand.",
  "We were chased by [a crab|six geese|a bridesmaid].",
  "At low tide we saw [a turtle|a mermaid|an old boot].",
  "We danced at [a wedding|a funeral|the bus stop] by mistake.",
  "Our kite landed on [a roof|a policeman|the bishop].",
  "We taught a parrot to [whistle|say grace|tell lies].",
  "Grandma won [a melon|a live hen|a trombone] at cards.",
]

const evenings: List<Text> = [
  "For supper we had [grilled fish|burnt plantain|only mangoes].",
  "At night we counted [stars|fireflies|our bites].",
  "We fell asleep to [the waves|far-off drums|Papa’s snores].",
  "We spent our last coins on [ice cream|sugar cane|one balloon].",
  "We came home with [a shell|a kitten|the wrong bag].",
  "On the last night, [nobody|everybody|only Papa] cried.",
  "We stayed up until [ten|moonrise|the cocks crowed].",
  "At dusk Mama sang [a lullaby|a sea shanty|out of tune].",
  "We left behind [a sandal|the camera|a cousin].",
  "We swore to go back [next year|every year|as old ladies].",
]

const agreements: List<Text> = [
  "The water was so warm.",
  "The sea was as warm as tea.",
  "The air smelled of oranges.",
  "We all held hands.",
  "Mama laughed and laughed.",
  "Nobody wanted to go home.",
  "The sand was still warm.",
  "We had salt in our hair.",
  "The whole sky went gold.",
]

fn memories_for(dispute: Dispute) -> List<Memory> {
  sentences = match dispute {
    :opening => journeys
    :turning => adventures
    :closing => evenings
  }

  sentences.map(text => memory.parse(text) catch _ { panic("a stock memory is malformed") })
}

fn pick<T: Copy>(edit rng: Rng, choices: [T]) -> T { choices[rng.below(choices.size)] }

// What the user gave, which may be nothing. Names and memories fill the first places.
pub data Given { names: List<Text> = [], memories: List<Memory> = [], agreed: Text? = none }
  where names.size <= 3 and memories.size <= 3

pub fn complete(given: Given, edit rng: Rng) -> Story {
  taken = given.names.map(name => reading_key(name))
  free_names = first_names.filter(name => not taken.has(reading_key(name)))
  cast = given.names + rng.sample(free_names, 3 - given.names.size)

  var memories = copy given.memories
  for dispute in Dispute.all[given.memories.size..] {
    fresh = memories_for(dispute).filter(candidate => {
      not given.memories.any(own => own.versions.original == candidate.versions.original)
    })

    memories.push(pick(edit rng, fresh))
  }

  Story {
    names: [cast[0], cast[1], cast[2]],
    memories: [memories[0], memories[1], memories[2]],
    pairing: folding.pairings[0],
    agreed: given.agreed else pick(edit rng, agreements),
  }
}
