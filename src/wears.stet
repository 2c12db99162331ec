// The colour that a sister chooses to wear, as in "Abena: green".
import unicode
import ./folding { Sister }
import ./naming
import ./wax { Cloth, Palette }

pub type Problem = bad_form | unknown_name | unknown_color | second_time

pub fn Problem.message(self) -> Text {
  match self {
    :bad_form => "needs a name, a colon and a colour, as in Ama: green"
    :unknown_name => naming.unknown_name
    :unknown_color => "needs one of these colours after its colon: "
      + Palette.all.map(palette => palette.everyday_name).join(", ")
    :second_time => "is her second choice of colour"
  }
}

// How a refusal quotes a choice.
pub fn as_option(typed: Str) -> Text { "--wears \"{typed}\"" }

pub data Choice { typed: Text, sister: Sister, palette: Palette }

// `names` are the ones that the user typed, which have already been accepted.
pub fn parse(typed: Str, names: [Text]) -> Choice {
  named = naming.split_name(typed) else fail Problem.bad_form
  sister = named.sister(names) else fail Problem.unknown_name
  color = unicode.lower(unicode.trim(named.rest))
  palette = Palette.all.first_where(palette => palette.everyday_name == color)
    else fail Problem.unknown_color
  Choice { typed, sister, palette }
}

pub type Choices { pub readonly all: List<Choice> = [] }
  // No sister has chosen twice.
  claim every later in 0..@all.size {
    every earlier in 0..later { @all[earlier].sister != @all[later].sister }
  }

pub fn Choices.new() -> Choices { Choices {} }

pub fn Choices.add(edit self, take choice: Choice) {
  claim @all == if succeeds { old @all + [old choice] } else { old @all }

  if @all.any(other => other.sister == choice.sister) { fail Problem.second_time }
  @all.push(choice)
}

pub spec fn is_worn(choice: Choice, cloths: [Cloth; 3]) -> Bool {
  cloths[Int(choice.sister)].palette == choice.palette
}

// These two sisters wouldn't have colours of their own.
pub data SameFamily { earlier: Choice, later: Choice }

pub fn SameFamily.message(self) -> Text {
  "{as_option(@later.typed)} is too like {as_option(@earlier.typed)}: "
    + "each sister has colours of her own, "
    + "so only one can wear {@later.palette.family.everyday_names().join(" or ")}"
}

// Dyes the cloths that the seed picked. A sister who takes another's family hands her own palette
// over, so the three families still differ, and nothing more is drawn from the seed.
pub fn Choices.apply(self, picked: [Cloth; 3]) -> [Cloth; 3] {
  // It fails only if two sisters chose one family. Otherwise they wear what they chose.
  claim fails == any later in 0..@all.size {
    any earlier in 0..later { @all[earlier].palette.family == @all[later].palette.family }
  }

  claim if succeeds {
    every choice in @all { is_worn(choice, result) }
  }

  // Nobody loses her pattern, or ends up dressed like her sister.
  claim if succeeds {
    every at in 0..3 {
      result[at].motif == picked[at].motif and result[at].seed == picked[at].seed
    }
  }

  claim if succeeds and wax.are_distinct(picked) { wax.are_distinct(result) }

  // A sister who doesn't choose keeps her cloth, unless another takes its family.
  claim if succeeds {
    every at in 0..3 {
      if @all.all(
        choice => Int(choice.sister) != at and choice.palette.family != picked[at].palette.family
      ) {
        result[at] == picked[at]
      }
    }
  }

  var cloths = picked
  for at, choice in @all {
    family = choice.palette.family
    if @all[..at].first_where(other => other.palette.family == family) is some(earlier) {
      fail SameFamily { earlier, later: choice }
    }

    given_up = cloths[Int(choice.sister)].palette
    if cloths.find_where(cloth => cloth.palette.family == family) is some(holder) {
      cloths[holder].palette = given_up
    }

    cloths[Int(choice.sister)].palette = choice.palette
  }

  cloths
}
