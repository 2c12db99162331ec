// The advance widths from space to tilde, copied from the hmtx tables of Liberation Serif's font
// files. They're in the font's own units. Don't work them out from the widths that they check.
const units_per_em = 2048

const regular_advances: [Int; 95] = [
  512, 682, 836, 1024, 1024, 1706, 1593, 369, 682, 682, 1024, 1155, 512, 682, 512, 569, 1024, 1024,
  1024, 1024, 1024, 1024, 1024, 1024, 1024, 1024, 569, 569, 1155, 1155, 1155, 909, 1886, 1479, 1366,
  1366, 1479, 1251, 1139, 1479, 1479, 682, 797, 1479, 1251, 1821, 1479, 1479, 1139, 1479, 1366,
  1139, 1251, 1479, 1479, 1933, 1479, 1479, 1251, 682, 569, 682, 961, 1024, 682, 909, 1024, 909,
  1024, 909, 682, 1024, 1024, 569, 569, 1024, 569, 1593, 1024, 1024, 1024, 1024, 682, 797, 569,
  1024, 1024, 1479, 1024, 1024, 909, 983, 410, 983, 1108,
]

const bold_italic_advances: [Int; 95] = [
  512, 797, 1137, 1024, 1024, 1706, 1593, 569, 682, 682, 1024, 1167, 512, 682, 512, 569, 1024, 1024,
  1024, 1024, 1024, 1024, 1024, 1024, 1024, 1024, 682, 682, 1167, 1167, 1167, 1024, 1704, 1366,
  1366, 1366, 1479, 1366, 1366, 1479, 1593, 797, 1024, 1366, 1251, 1821, 1479, 1479, 1251, 1479,
  1366, 1139, 1251, 1479, 1366, 1821, 1366, 1251, 1251, 682, 569, 682, 1167, 1024, 682, 1024, 1024,
  909, 1024, 909, 682, 1024, 1139, 569, 569, 1024, 569, 1593, 1139, 1024, 1024, 1024, 797, 797, 569,
  1139, 909, 1366, 1024, 909, 797, 713, 451, 713, 1167,
]

test "every printable ASCII character is as wide as in the real type, to the nearest thousandth" {
  (face, advances) = each((Face.plain, regular_advances), (Face.bold_italic, bold_italic_advances))
  char = each(u8(' ')..=u8('~'))
  expect Font { face, size: 1000 }.width("{Char(char)}")
    == advances[char - ' '].mul_div(1000, units_per_em, :half_even)
}
