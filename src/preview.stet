// Shows the card folded in each of the six orders. It's made from the arms as they're printed on
// the sheet, by the same reflections that folding makes.
import markup
import ./captions
import ./cross { Arm, card, middle }
import ./folding { Order, Voice }
import ./geometry { Point, Rect }
import ./layout { Layout, Window }
import ./lettering { Font }
import ./sheet
import ./svg
import ./wax { Cloth }

const margin = 30
const caption_height = 80
const cell = Point { x: card.width() + margin, y: card.height() + caption_height + margin }
const page = Rect { left: 0, top: 0, right: 3 * cell.x + margin, bottom: 2 * cell.y + margin }

// Folds the arm at its crease, and then turns the card over.
fn folding_transform(arm: Arm) -> Text {
  (crease, end) = arm.crease()
  fold = if crease.x == end.x { "-1 0 0 1 {2 * crease.x} 0" } else { "1 0 0 -1 0 {2 * crease.y}" }
  "matrix(-1 0 0 1 {middle.right} {-middle.top}) matrix({fold})"
}

fn outline_of(window: Window) -> Text {
  Rect { left, top, right, bottom } = window.box
  radius = window.radius
  arc = "A{radius} {radius} 0 0 1"
  "M{left + radius} {top}H{right - radius}{arc} {right} {top + radius}"
    + "V{bottom - radius}{arc} {right - radius} {bottom}"
    + "H{left + radius}{arc} {left} {bottom - radius}"
    + "V{top + radius}{arc} {left + radius} {top}Z"
}

// One arm, cut out and folded into place.
fn layer(layout: Layout, cloths: [Cloth; 3], arm: Arm) -> Html {
  var paper = outline_of(Window { box: card, radius: 0 })
  if arm.voice() is :sister(sister) {
    for window in layout.windows(sister) { paper.add(outline_of(window)) }
  }

  """
    <clipPath id="paper-{arm}"><path d="{paper}" clip-rule="evenodd"/></clipPath>
    <g id="folded-{arm}" clip-path="url(#paper-{arm})"><g transform="{folding_transform(arm)}">
    {sheet.printed_arm(layout, cloths, arm)}</g></g>

    """
}

fn folded(layout: Layout, order: Order, corner: Point) -> Html {
  voices: List<Voice> = [:story, :sister(order.first), :sister(order.second), :sister(order.last)]
  var stack = List<Html>()
  for voice in voices {
    arm = Arm.all.first_where(arm => arm.voice() == voice) else panic("every voice has an arm")
    stack.push("<use href='#folded-{arm}'/>")
  }

  names = layout.story.folding_names(order)
  font = Font { face: :plain, size: 40 }.shrunk_to_fit(names, card.width())
  under = Point { x: card.middle().x, y: card.bottom + caption_height / 2 }
  """
    <g transform="translate({corner.x} {corner.y})">{svg.rect(card, 0, "#fff")}{stack}
    {svg.words(names, font, under, svg.ink)}</g>

    """
}

pub fn draw(layout: Layout, cloths: [Cloth; 3]) -> Text {
  var parts: List<Html> = [
    svg.rect(page, 0, "#e9e1d3"),
    "<defs>{Arm.all.map(arm => layer(layout, cloths, arm))}</defs>",
  ]

  for index, order in folding.orders {
    corner = Point { x: margin + index / 2 * cell.x, y: margin + index % 2 * cell.y }
    parts.push(folded(layout, order, corner))
  }

  svg.document(page, captions.title, Html.join(parts))
}
