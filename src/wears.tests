import random

const names: List<Text> = ["Mary Jane", "Efua", "ليلى"]

fn parsed(typed: Str) -> Choice { parse(typed, names) }

test "each everyday name stands for its palette" {
  colors = ["red", "pink", "yellow", "orange", "blue", "teal", "green"]
  expect colors.map(color => parsed("Efua: {color}").palette)
    == [:pepper, :sorrel, :marigold, :mango, :indigo, :lagoon, :palm]
}

test "case and spaces are ignored, and a name may be in any script" {
  typed = each("Mary Jane:green", " mary\tJANE :  GREEN ", "Mary Jane:\u{a0}Green\n")
  expect parsed(typed) == Choice { typed, sister: :eldest, palette: :palm }
  expect parsed("ليلى: red").sister == :youngest
}

test "any other form, name or colour is refused" {
  expect parsed(each("", "Efua", "green", "Efua green")) fails Problem.bad_form
  expect parsed(each(": green", "Mary: green", "green: Efua")) fails Problem.unknown_name
  color = each("", "purple", "gre en", "greenish", "green.", "red blue", "red|blue", "red: blue")
  expect parsed("Efua: {color}") fails Problem.unknown_color
}

test "a palette's own name isn't accepted" {
  expect parsed("Efua: {each(Palette.all).name}") fails Problem.unknown_color
}

fn gathered(typed: [Str]) -> Choices {
  var choices = Choices()
  for text in typed { choices.add(parsed(text)) }
  choices
}

test "a sister chooses once, even if she'd choose the same again" {
  expect gathered(["Efua: red", "ليلى: blue"]).all == [parsed("Efua: red"), parsed("ليلى: blue")]
  again = each("Efua: red", "EFUA: yellow")
  expect gathered(["Efua: red", "ليلى: blue", again]) fails Problem.second_time
}

// What a sister who doesn't choose should wear: her own pick, or else the one whose family is left.
fn left_for(own: Palette, picks: [Palette], wishes: [Palette?]) -> Palette {
  taken = wishes.filter_map(wish => wish?.family)
  if not taken.has(own.family) { return own }
  for at, pick in picks {
    if wishes[at] is not none and not taken.has(pick.family) { return pick }
  }

  panic("no family is left")
}

test "whoever chooses what, in either order, only the palettes change" {
  var rng = random.new(each(4, 5))
  picked = wax.choose_three(edit rng)

  // The eighth wish is to make no choice.
  wishes = [Palette.all.get(each(0..8)), Palette.all.get(each(0..8)), Palette.all.get(each(0..8))]
  all = Sister.all.filter_map(sister => {
    Choice { typed: "", sister, palette: try wishes[Int(sister)] }
  })

  for choices in [Choices { all }, Choices { all: all.reversed() }] {
    if Set.of(all.map(choice => choice.palette.family)).size < all.size {
      expect choices.apply(picked) fails SameFamily { .. }
      continue
    }

    cloths = choices.apply(picked)
    expect Set.of(cloths.map(cloth => cloth.palette.family)).size == 3
    for at, own in picked {
      palette = wishes[at] else left_for(own.palette, picked.map(cloth => cloth.palette), wishes)
      expect cloths[at] == Cloth { ..own, palette }
    }
  }
}
