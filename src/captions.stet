// The rest of the sheet: the back of the card, and the instructions in the page's spare corners.
import markup
import ./cross { card }
import ./folding { Order, Sister }
import ./geometry { Point, Rect }
import ./lettering { Font }
import ./story { Story }
import ./svg { cream, ink }
import ./wax { Cloth }

pub const title = "Who Gets the Last Word"

const line_room = card.width() - 120

// One line, centred in a panel that's the size of the card.
fn line(text: Str, font: Font, y: Int) -> Html {
  svg.words(text, font.shrunk_to_fit(text, line_room), Point { x: card.middle().x, y }, ink)
}

fn plain(size: Int) -> Font { Font { face: :plain, size } }

fn bold(size: Int) -> Font { Font { face: :bold_italic, size } }

// A box to tick, and the sisters' colours from the first folded to the last.
fn order_to_try(order: Order, cloths: [Cloth; 3], corner: Point) -> Html {
  tick = Rect { left: corner.x, top: corner.y + 8, right: corner.x + 30, bottom: corner.y + 38 }
  var parts: List<Html> = [svg.rect(tick, 4, "#fff", ink, 2)]
  for index, sister in [order.first, order.second, order.last] {
    palette = cloths[Int(sister)].palette
    left = tick.right + 14 + index * 48
    swatch = Rect { left, top: corner.y, right: left + 46, bottom: corner.y + 46 }
    parts.push(svg.rect(swatch, 23, palette.ground))
    parts.push(svg.words("{index + 1}", bold(28), swatch.middle(), palette.lettering))
  }

  Html.join(parts)
}

// Names that would be too small to read on one line get a line each.
fn names(told: Story) -> Html {
  parts = ["{told.name(:eldest)},", "{told.name(:middle)}", "and {told.name(:youngest)}"]
  together = parts.join(" ")
  if bold(lettering.smallest_size).width(together) <= line_room {
    return line(together, bold(46), 256)
  }

  Html.join(List<Html>.filled_by(3, index => line(parts[index], bold(32), 240 + 36 * index)))
}

// The middle panel, which faces outward once the card is folded.
pub fn back(told: Story, cloths: [Cloth; 3]) -> Html {
  var parts: List<Html> = [
    svg.rect(card, 0, cream),
    line(title, bold(68), 120),
    line("one holiday, as remembered by", plain(32), 200),
    names(told),
    line("Fold the story first, and then the sisters in any order.", plain(30), 356),
  ]

  for sister in Sister.all {
    frame = card.inset(20 + 8 * Int(sister))
    parts.push(svg.rect(frame, 24 - 8 * Int(sister), "none", cloths[Int(sister)].palette.ground, 5))
  }

  for index, order in folding.orders {
    corner = Point { x: 104 + index / 2 * 243, y: 412 + index % 2 * 78 }
    parts.push(order_to_try(order, cloths, corner))
  }

  Html.join(parts)
}

fn paragraph(heading: Str, lines: [Text]) -> Html {
  var parts: List<Html> = [line(heading, bold(56), 190)]
  for index, text in lines { parts.push(line(text, plain(34), 274 + 48 * index)) }
  Html.join(parts)
}

// These go in the top left, top right, bottom left and bottom right corners.
pub fn instructions(seed: u64) -> [Html; 4] {
  [
    paragraph("1. Cut", [
      "Cut around the cross.",
      "Then cut out the six white windows",
      "that are marked with scissors.",
    ]),
    paragraph("2. Fold", [
      "Fold each arm backward on its dashed line,",
      "so that the printing stays on the outside.",
      "The upside-down arms will right themselves.",
    ]),
    paragraph("3. Read", [
      "Lay the cross face down, and fold in the story.",
      "Then fold the three sisters over it.",
      "Try another order: there are six holidays.",
    ]),
    paragraph("No glue", [
      "Print it landscape, on one side of A4 or Letter.",
      "To get the same patterns again, use --seed {seed}",
    ]),
  ]
}
