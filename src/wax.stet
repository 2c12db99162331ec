// Wax-print cloth: a repeated motif whose colours sit a little off their outlines, under the fine
// veins that dye leaves where the wax has cracked.
import markup
import math
import random { Rng }
import ./geometry { Point, Rect }
import ./motifs { Dye, Motif, Shape }
import ./svg

// Colours of one family look like shades of each other, so no two sisters wear the same family.
pub type Family = red | gold | cool

// `lettering` can be read on `ground`.
pub table Palette | everyday_name: Str | family: Family | ground: Str | dark: Str | bright: Str
    | accent: Str | lettering: Str {
  pepper   | "red"    | :red  | "#cf1f2e" | "#24122e" | "#ffc61a" | "#0fa3a0" | "#fff"
  sorrel   | "pink"   | :red  | "#c2126e" | "#2a0e3a" | "#ffb01f" | "#7cc943" | "#fff"
  marigold | "yellow" | :gold | "#ffc20e" | "#1b1650" | "#e5322d" | "#1490c8" | "#1b1650"
  mango    | "orange" | :gold | "#ff9a14" | "#261238" | "#0b9b86" | "#ffe14d" | "#261238"
  indigo   | "blue"   | :cool | "#1f47b8" | "#0d1038" | "#ff8a1c" | "#ffd92e" | "#fff"
  lagoon   | "teal"   | :cool | "#047e7c" | "#10203a" | "#ffd21f" | "#f2517f" | "#fff"
  palm     | "green"  | :cool | "#187f34" | "#191433" | "#ff7f1f" | "#ffe23d" | "#fff"
}

pub fn Family.everyday_names(self) -> List<Text> {
  Palette.all.filter(palette => palette.family == self).map(palette => "{palette.everyday_name}")
}

fn Palette.color(self, dye: Dye) -> Str {
  match dye {
    :dark => @dark
    :bright => @bright
    :accent => @accent
    :bare => svg.cream
  }
}

// `seed` decides where the repeat starts, and where the wax cracks.
pub data Cloth { motif: Motif, palette: Palette, seed: u64 }

pub fn Cloth.description(self) -> Text { "{@palette.everyday_name} {@motif.name}" }

// Removes one of the choices at random, and returns it.
fn draw_from<T: Copy>(edit choices: List<T>, edit rng: Rng) -> T {
  choices.swap_remove(rng.below(choices.size))
}

// Their motifs differ, and so do the families of their colours.
pub spec fn are_distinct(cloths: [Cloth; 3]) -> Bool {
  every later in 0..3 {
    every earlier in 0..later {
      cloths[earlier].motif != cloths[later].motif
        and cloths[earlier].palette.family != cloths[later].palette.family
    }
  }
}

// Returns a cloth for each sister.
pub fn choose_three(edit rng: Rng) -> [Cloth; 3] {
  claim are_distinct(result)

  var figures = copy Motif.all[..], families = copy Family.all[..], cloths = List<Cloth>()
  for _ in 0..3 {
    family = draw_from(edit families, edit rng)
    var palettes = Palette.all.filter(palette => palette.family == family)
    palette = draw_from(edit palettes, edit rng)
    cloths.push(Cloth { motif: draw_from(edit figures, edit rng), palette, seed: rng.next() })
  }

  [cloths[0], cloths[1], cloths[2]]
}

// A colour is printed after the outline and misses it slightly, which leaves a sliver bare.
fn printed(shape: Shape, palette: Palette) -> Html {
  color = palette.color(shape.dye)
  once: Html = if shape.dye is :dark | :bare {
    "<path d='{shape.path}' fill='{color}'/>"
  } else {
    """
      <path d="{shape.path}" fill="{svg.cream}"/><path d="{shape.path}" fill="{color}" stroke="none" transform="translate(4 3)"/><path d="{shape.path}" fill="none"/>
      """
  }

  Html.join(List<Html>.filled_by(shape.copies, turn => {
    "<g transform='rotate({(360.0 * F64(turn) / F64(shape.copies)).to_fixed(1)})'>{once}</g>"
  }))
}

fn figure(id: Str, shapes: [Shape], palette: Palette) -> Html {
  parts = shapes.map(shape => printed(shape, palette))
  """
    <g id="{id}" transform="scale(.8)" stroke="{palette.dark}" stroke-width="4.5" stroke-linejoin="round">{parts}</g>

    """
}

const column_step = 224
const row_step = 136

// Rows of figures, each shifted by half a step like bricks, with a filler between each two.
fn repeat(id: Int, motif: Motif, area: Rect, edit rng: Rng) -> Html {
  start = Point { x: area.left - rng.below(column_step), y: area.top }
  var parts = List<Html>()
  for row in 0..area.height() / row_step + 2 {
    y = start.y + row * row_step
    turn = motif.turns()[row % 2]
    for column in 0..area.width() / column_step + 3 {
      x = start.x + column * column_step - row % 2 * column_step / 2
      parts.push("<use href='#filler-{id}' x='{x + column_step / 2}' y='{y}'/>")
      parts.push("<use href='#motif-{id}' transform='translate({x} {y}) rotate({turn})'/>\n")
    }
  }

  Html.join(parts)
}

// The wavering lines on the ground, behind the figures.
fn hatching(area: Rect, color: Str) -> Html {
  var path = ""
  for y in area.top..=area.bottom by 20 {
    path.add("M{area.left} {y}q15-12 30 0{"t30 0".repeat(area.width() / 30)}")
  }

  "<path d='{path}' fill='none' stroke='{color}' stroke-width='2.5' opacity='.4'/>\n"
}

// A crack zigzags along its heading, which is in radians, and sometimes forks into a shorter one.
fn add_crack(edit path: Text, start: Point, heading: F64, steps: Int, edit rng: Rng) {
  var points: List<Point> = [start], course = heading
  for step in 0..steps {
    at = points[step]
    if rng.chance(0.2) {
      add_crack(edit path, at, course + rng.normal(), (steps - step) / 2, edit rng)
    }

    course += rng.normal() * 0.15
    angle = course + rng.normal() * 0.45
    length = F64(rng.between(8, 26))
    points.push(Point {
      x: at.x + (length * angle.cos()).round().to_int_clamped(-26, 26),
      y: at.y + (length * angle.sin()).round().to_int_clamped(-26, 26),
    })
  }

  if steps > 0 { path.add(svg.through(points)) }
}

// Cracks mostly follow the way that the cloth was crumpled, which is `grain`.
fn cracks(area: Rect, count: Int, grain: F64, edit rng: Rng) -> Text {
  var path = ""
  for _ in 0..count {
    start = Point { x: rng.between(area.left, area.right), y: rng.between(area.top, area.bottom) }
    heading = grain + rng.normal() * 0.5 + if rng.chance(0.5) { math.pi } else { 0.0 }
    add_crack(edit path, start, heading, rng.between(8, 20), edit rng)
  }

  path
}

// Covers the area, and runs over its edges. `id` has to be unique in the document.
pub fn Cloth.draw(self, id: Int, area: Rect) -> Html {
  var rng = random.new(@seed)
  dark = @palette.dark
  grain = rng.float() * math.pi
  motif = figure("motif-{id}", @motif.shapes(), @palette)
  filler = figure("filler-{id}", @motif.filler(), @palette)
  """
    <defs>{motif}{filler}</defs>
    {svg.rect(area, 0, @palette.ground)}{hatching(area, dark)}{repeat(id, @motif, area, edit rng)}
    <g fill="none" stroke-linejoin="round" stroke-linecap="round">
    <path d="{cracks(area, 34, grain, edit rng)}" stroke="{svg.cream}" stroke-width="1.6" opacity=".7"/>
    <path d="{cracks(area, 50, grain, edit rng)}" stroke="{dark}" stroke-width="1.2" opacity=".7"/>
    <path d="{cracks(area, 12, grain, edit rng)}" stroke="{dark}" stroke-width="2.4" opacity=".8"/>
    </g>

    """
}

test "no two sisters share a motif or a family of colours" (seed: u64) {
  var rng = random.new(seed)
  cloths = choose_three(edit rng)
  expect Set.of(cloths.map(cloth => cloth.motif)).size == 3
  expect Set.of(cloths.map(cloth => cloth.palette.family)).size == 3
}

test "a seed that's printed on a card still picks the same cloths" {
  var rng = random.new(5)
  expect choose_three(edit rng).map(cloth => "{cloth.palette.name} {cloth.motif.name}")
    == ["sorrel fans", "mango cowries", "lagoon leaves"]
}

test "a cloth is drawn in its own colours, and its seed moves the cracks" {
  cloth = Cloth { motif: each(Motif.all), palette: each(Palette.all), seed: 1 }
  area = Rect { left: 0, top: 0, right: 200, bottom: 100 }
  drawn = cloth.draw(0, area).xml()
  expect Dye.all.all(dye => drawn.contains(cloth.palette.color(dye)))
  expect drawn != Cloth { ..cloth, seed: 2 }.draw(0, area).xml()
}
