// The names that the user gives the sisters, and the "NAME:" that begins a --says or a --wears.
import ./folding { Sister }
import ./typing { reading_key }

pub type Problem = unreadable(position: Int, typing.Problem) | repeated(name: Text)

pub fn Problem.message(self) -> Text {
  match self {
    :unreadable(position, problem) => "name {position + 1} {problem.message}"
    :repeated(name) => "two sisters are both called {name}"
  }
}

pub fn parse_names(typed: [Text]) -> List<Text> {
  var names = List<Text>()
  for position, text in typed {
    name = typing.parse_words(text) catch problem { fail Problem.unreadable(position, problem) }
    if find_sister(name, names) is not none { fail Problem.repeated(name) }
    names.push(name)
  }

  names
}

fn find_sister(name: Str, names: [Text]) -> Sister? {
  Sister.all[try names.find_where(given => reading_key(given) == reading_key(name))]
}

// An option's value, cut at its first colon.
pub data Named { name: Str, rest: Str }

// Returns none if there's no colon.
pub fn split_name(typed: Str) -> Named? {
  (name, rest) = typed.cut(':')
  Named { name, rest: try rest }
}

// `names` are the ones that the user typed, so an invented sister is never found.
pub fn Named.sister(self, names: [Text]) -> Sister? { find_sister(@name, names) }

pub const unknown_name = "doesn't begin with one of the names that you gave"
