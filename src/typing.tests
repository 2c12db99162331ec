import ./lettering { Font }

test "every character that's accepted as a word is drawn with some width" {
  font = Font { face: :plain, size: lettering.smallest_size }
  var unseen = List<Text>()
  for code in 0..=0x10ffff {
    char = Char.of(u32(code)) else continue
    word = parse_words("{char}") catch _ { continue }
    if font.width(word) == 0 { unseen.push(code.hex(4)) }
  }

  expect unseen == []
}

test "accents, joiners and emoji are kept where they belong to something" {
  words = each("Adébáyọ̀", "नमस्ते", "I ❤\u{fe0f} it", "👩\u{200d}👧", "می\u{200c}رویم")
  expect parse_words(words) == words
}

// All that Unicode 17 has. The code goes by code points, and not by these names.
const right_to_left_scripts: List<unicode.Script> = [
  :adlam,
  :arabic,
  :avestan,
  :chorasmian,
  :cypriot,
  :elymaic,
  :garay,
  :hanifi_rohingya,
  :hatran,
  :hebrew,
  :imperial_aramaic,
  :inscriptional_pahlavi,
  :inscriptional_parthian,
  :kharoshthi,
  :lydian,
  :mandaic,
  :manichaean,
  :mende_kikakui,
  :meroitic_cursive,
  :meroitic_hieroglyphs,
  :nabataean,
  :nko,
  :old_hungarian,
  :old_north_arabian,
  :old_sogdian,
  :old_south_arabian,
  :old_turkic,
  :old_uyghur,
  :palmyrene,
  :phoenician,
  :psalter_pahlavi,
  :samaritan,
  :sidetic,
  :sogdian,
  :syriac,
  :thaana,
  :yezidi,
]

// Arabic shares this letter with several of the others, so it has no script of its own.
const tatweel: Char = '\u{640}'

fn is_accepted(sentence: Str) -> Bool {
  _ = parse_sentence(sentence) catch _ { return false }
  true
}

test "a sentence may have any printable character but a letter of a right-to-left script" {
  var misjudged = List<Text>()
  for code in 0..=0x10ffff {
    char = Char.of(u32(code)) else continue
    if not unicode.is_printable(char) or char == '|' { continue }
    runs_backward = unicode.is_letter(char)
      and (right_to_left_scripts.has(unicode.script(char)) or char == tatweel)
    if is_accepted("A{char}.") == runs_backward { misjudged.push(code.hex(4)) }
  }

  expect misjudged.first_items(5) == []
}
