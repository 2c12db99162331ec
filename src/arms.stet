// Draws the story and the sisters' flaps, upright, in the card's coordinates.
import markup
import ./cross
import ./folding { Sister, Voice }
import ./geometry { Point, Rect }
import ./layout { Layout, Window, spot_of, sun, tag_area, tag_padding }
import ./lettering { Font }
import ./rows
import ./story
import ./svg { cream, ink }
import ./wax { Cloth, Palette }

// The picture behind the story. Its sun lies under `layout.sun`.
const seaside: Html = embed "seaside.html"

pub fn draw(layout: Layout, cloths: [Cloth; 3], voice: Voice) -> Html {
  match voice {
    :story => story_arm(layout)
    :sister(sister) => flap(layout, sister, cloths[Int(sister)])
  }
}

fn patch_words(layout: Layout, patch: rows.Patch, voice: Voice, color: Str) -> Html {
  (text, font) = match patch.content {
    :linking(words) => (words[..], rows.linking_font(layout.rows.size))
    :detail(dispute) => (layout.story.detail(dispute, voice), rows.detail_font(layout.rows.size))
  }

  svg.words(text, font, patch.box.middle(), color)
}

fn story_arm(layout: Layout) -> Html {
  var parts: List<Html> = [seaside]
  for patch in layout.rows.patches {
    if patch.content is :detail(_) { parts.push(svg.rect(patch.box, 8, "#ffe9c2")) }
    parts.push(patch_words(layout, patch, :story, ink))
  }

  lead_in = Font { face: :plain, size: 38 }
  parts.push(svg.words("And this much is certain:", lead_in, Point { x: 380, y: 420 }, ink))
  for line in layout.sun_lines {
    middle = Point { x: sun.middle().x, y: line.middle }
    parts.push(svg.words(line.text, line.font, middle, ink))
  }

  Html.join(parts)
}

fn flap(layout: Layout, sister: Sister, cloth: Cloth) -> Html {
  palette = cloth.palette
  var parts: List<Html> = [cloth.draw(Int(sister), cross.card)]
  for patch in layout.rows.patches {
    if sister.has_window(spot_of(patch), layout.story.pairing) { continue }
    (backing, color) = match patch.content {
      :linking(_) => (svg.rect(patch.box, 8, cream, palette.dark, 3), ink)
      :detail(_) => (sewn_patch(patch.box, palette), palette.lettering)
    }

    parts.push(backing)
    parts.push(patch_words(layout, patch, :sister(sister), color))
  }

  parts.push(name_tag(layout, sister, palette))
  for window in layout.windows(sister) { parts.push(cut_out(window)) }

  Html.join(parts)
}

// A correction is in its sister's colour, so that it's plain whose it is when seen through a
// window.
fn sewn_patch(box: Rect, palette: Palette) -> Html {
  """
    {svg.rect(box.inset(-3), 11, cream, palette.dark, 3)}{svg.rect(box.inset(2), 7, palette.ground)}
    <g stroke-dasharray="7 6" opacity=".8">{svg.rect(box.inset(7), 4, "none", palette.lettering, 2)}</g>
    """
}

fn name_tag(layout: Layout, sister: Sister, palette: Palette) -> Html {
  name = layout.story.name(sister)
  large = layout.name_fonts[Int(sister)]
  small = Font { face: :plain, size: 34 }
  width = max(large.width(name), small.width(story.last_word)) + 2 * tag_padding
  tag = Rect { ..tag_area, right: tag_area.left + width }
  Html.join([
    sewn_patch(tag, palette),
    svg.words(name, large, Point { x: tag.middle().x, y: tag.top + 49 }, palette.lettering),
    svg.words(
      story.last_word,
      small,
      Point { x: tag.middle().x, y: tag.bottom - 34 },
      palette.lettering,
    ),
  ])
}

// A pale rim keeps the cutting line clear of the pattern. The scissors are drawn, since few fonts
// have them.
fn cut_out(window: Window) -> Html {
  middle = window.box.middle()
  """
    {svg.rect(window.box.inset(-7), window.radius + 7, cream)}
    <g class="window">{svg.rect(window.box, window.radius, "#fff", "#000", 2)}</g>
    <g transform="translate({middle.x} {middle.y})" fill="none" stroke="#888" stroke-width="3" stroke-linecap="round"><circle cx="-17" cy="-9" r="6"/><circle cx="-17" cy="9" r="6"/><path d="M-12-6L22 10M-12 6L22-10"/></g>

    """
}

test "the picture's sun is where the round window is" {
  middle = sun.middle()
  expect seaside.text().contains("translate({middle.x} {middle.y})")
}
