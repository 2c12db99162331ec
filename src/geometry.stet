// All lengths in this program are in tenths of a millimetre, and y grows downward.

pub data Point { x: Int, y: Int }

pub data Rect { left: Int, top: Int, right: Int, bottom: Int }

pub fn Rect.width(self) -> Int { @right - @left }

pub fn Rect.height(self) -> Int { @bottom - @top }

pub fn Rect.middle(self) -> Point { Point { x: (@left + @right) / 2, y: (@top + @bottom) / 2 } }

pub fn Rect.inset(self, by: Int) -> Rect {
  Rect { left: @left + by, top: @top + by, right: @right - by, bottom: @bottom - by }
}

pub spec fn Rect.is_within(self, outer: Rect) -> Bool {
  outer.left <= @left and @right <= outer.right and outer.top <= @top and @bottom <= outer.bottom
}
