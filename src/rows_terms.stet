// The terms in which rows.stet states its claims. None of this runs.
part of rows

// Whoever's words go on a patch of this width, they stay 1.6 mm from each end.
spec fn has_room(story: Story, size: Int, content: Content, width: Int) -> Bool {
  opaque
  match content {
    :linking(words) => linking_font(size).width(words) + 32 <= width
    :detail(dispute) => every voice: Voice {
      detail_font(size).width(story.detail(dispute, voice)) + 32 <= width
    }
  }
}

// What a reader meets: each word after a space, and each detail as a byte that no text contains.
spec fn spelled(content: Content) -> [u8] {
  match content {
    :linking(words) => [' '] + words.bytes
    :detail(:opening) => [0xfd]
    :detail(:turning) => [0xfe]
    :detail(:closing) => [0xff]
  }
}

spec fn spelled_words(words: [List<u8>]) -> [u8] { words.flat_map(word => [' '] + word) }

spec fn spelled_memory(story: Story, dispute: Dispute) -> [u8] {
  memory = story.memory(dispute)
  spelled_words(memory.before.words().remaining())
    + spelled(:detail(dispute))
    + spelled_words(memory.after.words().remaining())
}

spec fn spelled_memories(story: Story, disputes: [Dispute]) -> [u8] {
  disputes.flat_map(dispute => spelled_memory(story, dispute))
}

spec fn spelled_row(row: [Strip]) -> [u8] { row.flat_map(strip => spelled(strip.content)) }

spec fn spelled_rows(rows: [List<Strip>]) -> [u8] { rows.flat_map(row => spelled_row(row)) }

spec fn all_have_room(story: Story, size: Int, rows: [List<Strip>]) -> Bool {
  every row in rows {
    every strip in row { has_room(story, size, strip.content, strip.width) }
  }
}

spec fn spelled_patches(patches: [Patch]) -> [u8] {
  patches.flat_map(patch => spelled(patch.content))
}
