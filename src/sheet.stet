// The page to print: the cross, with its cuts and folds.
import markup
import ./arms
import ./captions
import ./cross { Arm }
import ./layout { Layout }
import ./svg
import ./wax { Cloth }

// The sheet has its own margins. With a browser's as well, it would shrink or run onto a second
// page.
const page_setup: Html = "<style>@page \{ size: landscape; margin: 0 }</style>"

// One arm, where it's printed on the page.
pub fn printed_arm(layout: Layout, cloths: [Cloth; 3], arm: Arm) -> Html {
  cross.Placement { origin, scale } = arm.placement()
  """
    <clipPath id="edge-{arm}"><path d="{svg.through(arm.outline())}Z"/></clipPath>
    <g id="arm-{arm}" clip-path="url(#edge-{arm})"><g transform="matrix({scale} 0 0 {scale} {origin.x} {origin.y})">
    {arms.draw(layout, cloths, arm.voice())}</g></g>

    """
}

fn fold_line(arm: Arm) -> Html {
  (start, end) = arm.crease()
  """
    <path class="fold" d="{svg.through([start, end])}" stroke="#000" stroke-width="2" stroke-dasharray="14 12"/>

    """
}

// The page is a grid of three panels by three. `column` and `row` count from the middle one.
fn in_panel(column: Int, row: Int, content: Html) -> Html {
  x = cross.middle.left + column * cross.card.width()
  y = cross.middle.top + row * cross.card.height()
  "<g transform='translate({x} {y})'>{content}</g>\n"
}

pub fn draw(layout: Layout, cloths: [Cloth; 3], seed: u64) -> Text {
  var panels: List<Html> = [in_panel(0, 0, captions.back(layout.story, cloths))]
  for index, step in captions.instructions(seed) {
    panels.push(in_panel(index % 2 * 2 - 1, index / 2 * 2 - 1, step))
  }

  outline = svg.through(Arm.all.flat_map(arm => arm.outline()))
  body: Html = """
    {page_setup}
    {svg.rect(cross.page, 0, "#fff")}
    {panels}
    {Arm.all.map(arm => printed_arm(layout, cloths, arm))}
    {Arm.all.map(arm => fold_line(arm))}
    <path class="outline" d="{outline}Z" fill="none" stroke="#000" stroke-width="2"/>
    """
  svg.document(cross.page, captions.title, body)
}
