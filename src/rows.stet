// Arranges the three memories in rows. Every arm is drawn from the one arrangement, which is why a
// window on one lies over the matching words on the others.
part rows_terms

import ./folding { Dispute, Voice }
import ./geometry { Rect }
import ./lettering { Font }
import ./story { Story }

pub const area = Rect { left: 44, top: 46, right: 836, bottom: 356 }

// The space between words and the edge of their patch.
const side_padding = 16
const top_padding = 14

const patch_gap = 8
const widest_row_gap = 34

pub type Content = linking(Text) | detail(Dispute)

pub data Patch { box: Rect, content: Content }

pub spec fn is_read_before(one: Rect, other: Rect) -> Bool {
  one.bottom < other.top or (one.top == other.top and one.right < other.left)
}

pub type Rows { pub readonly size: Int, pub readonly patches: List<Patch> }
  claim every patch in @patches { patch.box.is_within(area) }
  // No patch touches another, and they're listed in the order that a reader meets them.
  claim every later in 0..@patches.size {
    every earlier in 0..later { is_read_before(@patches[earlier].box, @patches[later].box) }
  }

pub fn linking_font(size: Int) -> Font { Font { face: :plain, size } }

pub fn detail_font(size: Int) -> Font { Font { face: :bold_italic, size } }

// A patch that has no place yet.
data Strip { content: Content, width: Size }

fn linking_strip(words: Str, size: Int) -> Strip {
  claim every story: Story { has_room(story, size, result.content, result.width) }

  Strip { content: :linking(words), width: linking_font(size).width(words) + 2 * side_padding }
}

fn detail_strip(story: Story, dispute: Dispute, size: Int) -> Strip {
  claim result.content == :detail(dispute) and has_room(story, size, result.content, result.width)

  versions = story.memory(dispute).versions
  font = detail_font(size)
  widest = max(
    font.width(versions.original),
    max(font.width(versions.elder), font.width(versions.younger)),
  )

  Strip { content: :detail(dispute), width: widest + 2 * side_padding }
}

fn row_width(row: [Strip]) -> Int { row.sum(strip => strip.width + patch_gap) - patch_gap }

// Adds a strip to the last row, or starts a row if it doesn't fit there.
fn add_strip(edit rows: List<List<Strip>>, take strip: Strip) {
  claim spelled_rows(rows) == spelled_rows(old rows) + spelled((old strip).content)
  claim every story: Story, size: Int {
    if all_have_room(story, size, old rows)
        and has_room(story, size, (old strip).content, (old strip).width) {
      all_have_room(story, size, rows)
    }
  }

  edit row = rows[rows.size - 1]
  if row.is_empty() or row_width(row) + patch_gap + strip.width <= area.width() {
    row.push(strip)
  } else {
    rows.push([strip])
  }
}

// Neighbouring words share a strip for as long as their row has room.
fn add_word(edit rows: List<List<Strip>>, word: Str, size: Int) {
  claim spelled_rows(rows) == spelled_rows(old rows) + [' '] + word.bytes
  claim every story: Story {
    if all_have_room(story, size, old rows) { all_have_room(story, size, rows) }
  }

  edit row = rows[rows.size - 1]
  if row.last() is some(last) and last.content is :linking(words) {
    longer = linking_strip("{words} {word}", size)
    if row_width(row) - last.width + longer.width <= area.width() {
      prove spelled(longer.content) == spelled(last.content) + [' '] + word.bytes
      spec before = row
      prove spelled_row(row) == spelled_row(row[..row.size - 1]) + spelled(last.content)
      row[row.size - 1] = longer
      prove row[..row.size - 1] == before[..row.size - 1]
      prove spelled_row(row)
        == spelled_row(row[..row.size - 1]) + spelled(row[row.size - 1].content)
      prove spelled_row(row) == spelled_row(before) + [' '] + word.bytes
      prove rows[..rows.size - 1] == (old rows)[..rows.size - 1]
      return
    }
  }

  add_strip(edit rows, linking_strip(word, size))
}

fn add_words(edit rows: List<List<Strip>>, text: Str, size: Int) {
  claim spelled_rows(rows) == spelled_rows(old rows) + spelled_words(text.words().remaining())
  claim every story: Story {
    if all_have_room(story, size, old rows) { all_have_room(story, size, rows) }
  }

  for word in text.words() { add_word(edit rows, word, size) }
}

// From the best looking to the most tightly packed.
table Style  | largest: Int | smallest: Int {
  a_row_each | 44           | 33
  wrapped    | 40           | 30
  run_on     | 32           | lettering.smallest_size
}

fn break_into_rows(story: Story, size: Int, style: Style) -> List<List<Strip>> {
  claim spelled_rows(result) == spelled_memories(story, Dispute.all)
  claim all_have_room(story, size, result)

  var rows = List<List<Strip>>()
  for at, dispute in Dispute.all {
    invariant spelled_rows(rows) == spelled_memories(story, Dispute.all[..at])
    invariant all_have_room(story, size, rows)

    if rows.is_empty() or style is not :run_on { rows.push([]) }
    memory = story.memory(dispute)
    add_words(edit rows, memory.before, size)
    add_strip(edit rows, detail_strip(story, dispute, size))
    add_words(edit rows, memory.after, size)
  }

  rows
}

// Centres the rows in the area. Returns none if they don't fit.
fn place(rows: [List<Strip>], size: Size) -> Rows? {
  claim if result is some(placed) { spelled_patches(placed.patches) == spelled_rows(rows) }
  claim if result is some(placed) {
    placed.size == size and every patch in placed.patches {
      any row in rows {
        any strip in row {
          patch.content == strip.content and patch.box.width() == strip.width
        }
      }
    }
  }

  height = linking_font(size).height() + 2 * top_padding
  spare = area.height() - rows.size * height
  gap = min(spare / max(rows.size - 1, 1), widest_row_gap)
  if gap < patch_gap { return none }

  var patches = List<Patch>()
  var top = area.top + (spare - gap * (rows.size - 1)) / 2
  for row in rows {
    var left = area.left + (area.width() - row_width(row)) / 2
    for strip in row {
      box = Rect { left, top, right: left + strip.width, bottom: top + height }
      if box.left < area.left or box.right > area.right { return none }
      if box.top < area.top or box.bottom > area.bottom { return none }
      patches.push(Patch { box, content: strip.content })
      left = box.right + patch_gap
    }

    top += height + gap
  }

  Rows { size, patches }
}

pub fn is_version_too_wide(version: Str) -> Bool {
  detail_font(lettering.smallest_size).width(version) + 2 * side_padding > area.width()
}

// Neither a detail nor a word is ever broken, so each has to fit on a row in the smallest type.
pub fn is_too_wide(story: Story, dispute: Dispute) -> Bool {
  size = lettering.smallest_size
  memory = story.memory(dispute)
  versions = memory.versions
  [versions.original, versions.elder, versions.younger].any(version => is_version_too_wide(version))
    or "{memory.before} {memory.after}".words()
      .any(word => linking_strip(word, size).width > area.width())
}

// Returns none if the memories are too long for the card.
pub fn arrange(story: Story) -> Rows? {
  // No word or detail is lost, repeated or moved.
  claim if result is some(placed) {
    spelled_patches(placed.patches) == spelled_memories(story, Dispute.all)
  }

  // The type is 2.6 mm or more, and no words run off their patch.
  claim if result is some(placed) {
    placed.size >= 26 and every patch in placed.patches {
      has_room(story, placed.size, patch.content, patch.box.width())
    }
  }

  for style in Style.all {
    for size in reverse style.smallest..=style.largest {
      rows = break_into_rows(story, size, style)
      if style is :a_row_each and rows.size > Dispute.all.size { continue }
      if place(rows, size) is some(placed) { return placed }
    }
  }

  none
}
