// The few SVG shapes that the other modules share.
import markup
import ./geometry { Point, Rect }
import ./lettering { Font }

pub const ink = "#2a2026"
pub const cream = "#fff8e7"

const families = "'Times New Roman', 'Liberation Serif', Tinos, Times, serif"

pub fn document(page: Rect, title: Str, body: Html) -> Text {
  whole: Html = """
    <svg xmlns="http://www.w3.org/2000/svg" width="{page.width() / 10}mm" height="{page.height() / 10}mm" viewBox="0 0 {page.width()} {page.height()}" font-family="{families}">
    <title>{title}</title>
    {body}
    </svg>

    """
  whole.xml()
}

pub fn rect(box: Rect, radius: Int, fill: Str, stroke: Str = "none", thickness: Int = 0) -> Html {
  """
    <rect x="{box.left}" y="{box.top}" width="{box.width()}" height="{box.height()}" rx="{radius}" fill="{fill}" stroke="{stroke}" stroke-width="{thickness}"/>

    """
}

// The data of a path that joins these points.
pub fn through(points: [Point]) -> Text {
  "M" + points.map(point => "{point.x} {point.y}").join("L")
}

// One line of words, centred on a point. The length is fixed, so that the words keep to their patch
// even in a font other than the one that was measured.
pub fn words(text: Str, font: Font, middle: Point, color: Str) -> Html {
  (weight, style) = match font.face {
    :plain => ("normal", "normal")
    :bold_italic => ("bold", "italic")
  }

  width = font.width(text)
  """
    <text x="{middle.x - width / 2}" y="{font.baseline(middle.y)}" textLength="{width}" lengthAdjust="spacingAndGlyphs" font-size="{font.size}" font-weight="{weight}" font-style="{style}" fill="{color}">{text}</text>

    """
}

test "words can't turn into markup" {
  drawn = words("<b>R&R", Font { face: :plain, size: 10 }, Point { x: 0, y: 0 }, ink)
  expect drawn.xml().contains(">&lt;b&gt;R&amp;R</text>")
}

test "the words are set in Times, or in a font that's made to its widths" {
  drawn = document(Rect { left: 0, top: 0, right: 10, bottom: 10 }, "", "")
  (_, some(rest)) = drawn.cut_text(`font-family="`) else panic("the document names no font")
  names = rest.cut('"').0.replace("&#39;", "'").split_text(", ").list()
  expect names.last() == "serif" and names.size > 1
  expect names[..names.size - 1].all(
    name => name is "'Times New Roman'" | "Times" | "'Liberation Serif'" | "Tinos"
  )
}
