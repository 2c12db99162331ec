// The colour that a sister chooses to wear, as in "Abena: green".
import unicode
import ./folding { Sister }
import ./says
import ./wax { Palette }

pub type Problem = bad_form | unknown_name | unknown_color | second_time

pub fn Problem.message(self) -> Text {
  match self {
    :bad_form => "needs a name, a colon and a colour, as in Ama: green"
    :unknown_name => says.Problem.unknown_name.message
    :unknown_color => "needs one of these colours after its colon: "
      + Palette.all.map(palette => palette.everyday_name).join(", ")
    :second_time => "is her second choice of colour"
  }
}

pub data Choice { typed: Text, sister: Sister, palette: Palette }

// `names` are the ones that the user typed, which have already been accepted.
pub fn parse(typed: Str, names: [Text]) -> Choice {
  (name, some(rest)) = typed.cut(':') else fail Problem.bad_form
  sister = says.find_sister(name, names) else fail Problem.unknown_name
  color = unicode.lower(unicode.trim(rest))
  palette = Palette.all.first_where(palette => palette.everyday_name == color)
    else fail Problem.unknown_color
  Choice { typed, sister, palette }
}

pub type Choices { pub readonly all: List<Choice> = [] }

pub fn Choices.new() -> Choices { Choices {} }

fn Choices.palette(self, sister: Sister) -> Palette? {
  @all.first_where(choice => choice.sister == sister)?.palette
}

pub fn Choices.add(edit self, take choice: Choice) {
  if @palette(choice.sister) is not none { fail Problem.second_time }
  @all.push(choice)
}
