// Shows each place where a line may end.
fn marked(sentence: Str) -> Text {
  font = Font { face: :plain, size: 22 }
  lines(sentence, line_ends(sentence, :after_hyphens_too), font, 0).join("|")
}

test marked {
  "We saw Weston-super-Mare." => "We|saw|Weston-|super-|Mare."
  "It was -5 (-6) - or so."   => "It|was|-5|(-6)|-|or|so."
  "Warm--so warm."            => "Warm--|so|warm."
  "Pre- and post\u{2010}war." => "Pre-|and|post\u{2010}|war."
  "A no\u{2011}go—area."      => "A|no\u{2011}go—area."
  "A-\u{301}b."               => "A-\u{301}b."
}
