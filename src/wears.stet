// The colour that a sister chooses to wear, as in "Abena: green".
import unicode
import ./folding { Sister }
import ./says
import ./wax { Cloth, Palette }

pub type Problem = bad_form | unknown_name | unknown_color | second_time

pub fn Problem.message(self) -> Text {
  match self {
    :bad_form => "needs a name, a colon and a colour, as in Ama: green"
    :unknown_name => says.Problem.unknown_name.message
    :unknown_color => "needs one of these colours after its colon: "
      + Palette.all.map(palette => palette.everyday_name).join(", ")
    :second_time => "is her second choice of colour"
  }
}

pub data Choice { typed: Text, sister: Sister, palette: Palette }

// `names` are the ones that the user typed, which have already been accepted.
pub fn parse(typed: Str, names: [Text]) -> Choice {
  (name, some(rest)) = typed.cut(':') else fail Problem.bad_form
  sister = says.find_sister(name, names) else fail Problem.unknown_name
  color = unicode.lower(unicode.trim(rest))
  palette = Palette.all.first_where(palette => palette.everyday_name == color)
    else fail Problem.unknown_color
  Choice { typed, sister, palette }
}

pub type Choices { pub readonly all: List<Choice> = [] }

pub fn Choices.new() -> Choices { Choices {} }

fn Choices.palette(self, sister: Sister) -> Palette? {
  @all.first_where(choice => choice.sister == sister)?.palette
}

pub fn Choices.add(edit self, take choice: Choice) {
  if @palette(choice.sister) is not none { fail Problem.second_time }
  @all.push(choice)
}

// These two sisters wouldn't have colours of their own.
pub data SameHue { earlier: Choice, later: Choice }

// Dyes the cloths that the seed picked. A sister who takes another's hue hands her own palette
// over, so the three hues still differ, and nothing more is drawn from the seed.
pub fn Choices.apply(self, picked: [Cloth; 3]) -> [Cloth; 3] {
  var cloths = picked
  for at, choice in @all {
    hue = choice.palette.hue
    if @all[..at].first_where(other => other.palette.hue == hue) is some(earlier) {
      fail SameHue { earlier, later: choice }
    }

    given_up = cloths[Int(choice.sister)].palette
    if cloths.find_where(cloth => cloth.palette.hue == hue) is some(holder) {
      cloths[holder].palette = given_up
    }

    cloths[Int(choice.sister)].palette = choice.palette
  }

  cloths
}
