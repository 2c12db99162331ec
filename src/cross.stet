// The paper cross: where it lies on the page, and how each arm has to be printed so that it's in
// place and upright once it has been folded behind the middle panel.
import ./folding { Voice }
import ./geometry { Point, Rect }

// The page has the length of US Letter and the width of A4, so that it fits on either.
pub const page = Rect { left: 0, top: 0, right: 2790, bottom: 2100 }

// The folded card, as its reader sees it. Every arm is drawn in these coordinates.
pub const card = Rect { left: 0, top: 0, right: 880, bottom: 640 }

// The middle panel on the page. Its edges are the folds.
pub const middle = Rect { left: 955, top: 730, right: 1835, bottom: 1370 }

// An arm is a little smaller than the card, so that it doesn't jam against the other arms' folds.
const clearance = 12
const corner_cut = 22

// Every arm has paper all over this part of the card.
pub const solid_area = card.inset(clearance + corner_cut / 2)

// These go clockwise.
pub type Arm = top | right | bottom | left

pub table Arm.voice(self) -> Voice {
  :left   => :story
  :top    => :sister(:eldest)
  :right  => :sister(:middle)
  :bottom => :sister(:youngest)
}

// A card's point (x, y) is printed at origin + scale × (x, y). A scale of -1 is a half turn.
pub data Placement { origin: Point, scale: Int }

pub fn Arm.placement(self) -> Placement {
  match self {
    :left => Placement { origin: Point { x: middle.left - card.right, y: middle.top }, scale: 1 }
    :right => Placement { origin: Point { x: middle.right, y: middle.top }, scale: 1 }
    :top => Placement { origin: Point { x: middle.right, y: middle.top }, scale: -1 }
    :bottom => Placement {
      origin: Point { x: middle.right, y: middle.bottom + card.bottom },
      scale: -1,
    }
  }
}

// What the paper does, with no reference to how it was printed: a fold reflects an arm in its
// crease, and turning the card over, like a page, reflects it from left to right.
spec fn seen_after_folding(arm: Arm, x: Int, y: Int) -> (Int, Int) {
  (folded_x, folded_y) = match arm {
    :left => (2 * middle.left - x, y)
    :right => (2 * middle.right - x, y)
    :top => (x, 2 * middle.top - y)
    :bottom => (x, 2 * middle.bottom - y)
  }

  (middle.right - folded_x, folded_y - middle.top)
}

// Since this holds for every point of every arm, nothing is shifted, turned or mirrored.
pub proof fn folding_puts_every_point_in_place(arm: Arm, x: Int, y: Int) {
  spec placement = arm.placement()
  claim seen_after_folding(
    arm,
    placement.origin.x + placement.scale * x,
    placement.origin.y + placement.scale * y,
  ) == (x, y)
}

// The two ends of an arm's fold on the page, going clockwise.
pub fn Arm.crease(self) -> (Point, Point) {
  corners = [
    Point { x: middle.left, y: middle.top },
    Point { x: middle.right, y: middle.top },
    Point { x: middle.right, y: middle.bottom },
    Point { x: middle.left, y: middle.bottom },
  ]

  (corners[Int(self)], corners[(Int(self) + 1) % 4])
}

// The cut around an arm on the page, from one end of its fold to the other.
pub fn Arm.outline(self) -> List<Point> {
  (start, end) = @crease()
  along = Point { x: (end.x - start.x).sign(), y: (end.y - start.y).sign() }
  (length, reach) = if along.y == 0 {
    (card.width(), card.height() - clearance)
  } else {
    (card.height(), card.width() - clearance)
  }

  // Each is a distance along the fold, and a distance out from it.
  near_side = [
    (0, 0),
    (clearance, corner_cut),
    (clearance, reach - corner_cut),
    (clearance + corner_cut, reach),
  ]
  far_side = near_side.reversed().map(((forward, out)) => (length - forward, out))
  (near_side[..] + far_side).map(((forward, out)) => Point {
    x: start.x + along.x * forward + along.y * out,
    y: start.y + along.y * forward - along.x * out,
  })
}

test "the outline is one loop, which leaves a printer's margin of 7 mm" {
  arm = each(Arm.all)
  outline = arm.outline()
  expect outline.last() == Arm.all[(Int(arm) + 1) % 4].outline().first()
  expect outline.all(point => 70 <= point.x <= page.right - 70)
  expect outline.all(point => 70 <= point.y <= page.bottom - 70)
}

test "each arm is cut out around what's printed on it, and has paper all over the solid area" {
  arm = each(Arm.all)
  Placement { origin, scale } = arm.placement()
  outline = arm.outline().map(point => {
    Point { x: (point.x - origin.x) * scale, y: (point.y - origin.y) * scale }
  })

  expect outline.all(point => 0 <= point.x <= card.right and 0 <= point.y <= card.bottom)
  x = each(solid_area.left, solid_area.right)
  y = each(solid_area.top, solid_area.bottom)

  // Without the shoulders at its fold an arm is convex, so its inside is to the right of each edge.
  body = outline[1..outline.size - 1]
  for index, from in body {
    to = body[(index + 1) % body.size]
    expect (to.x - from.x) * (y - from.y) >= (to.y - from.y) * (x - from.x)
  }
}
