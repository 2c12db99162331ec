#!/usr/bin/env python3
"""Sets the card's words in a real browser, and checks that none is squeezed or stretched."""
import string
from collections import namedtuple

import cards
from browser import chromium

Line = namedtuple("Line", "text face size given natural")

# Frees each line from the length that it's given, to see how long it is in the real type. The
# program measures letter by letter, so kerning and ligatures are left out.
MEASURE = """
[...document.querySelectorAll("text")].map(line => {
  const given = line.textLength.baseVal.value, {fontWeight, fontStyle} = getComputedStyle(line);
  line.removeAttribute("textLength");
  line.style = "font-kerning: none; font-variant-ligatures: none; text-rendering: geometricPrecision";
  const size = Number(line.getAttribute("font-size"));
  return [line.textContent, `${fontWeight} ${fontStyle}`, size, given, line.getComputedTextLength()];
})
"""

FACES = ["400 normal", "700 italic"]

VISIBLE = string.ascii_letters + string.digits + string.punctuation

# A name may have any character. It's bold italic on its flap, and plain in the preview's captions.
NAMES = [VISIBLE[start::9] for start in range(9)]

CARDS = [
    ("-s", "1", "-m", "Viv gave seven vivid waves to [a van|a vicar]."),
    *cards.INVENTED[:3],
    *(("-s", "1", "--show", "folded", "--", *NAMES[start::3]) for start in range(3)),
]


def is_true_to_type(line):
    """Each letter is measured to a thousandth of its size, and the line to a whole unit."""
    return abs(line.given - line.natural) <= 1 + len(line.text) * line.size / 2000


lines = set()
with chromium() as browser:
    for arguments in CARDS:
        tab = browser.open(cards.run(*arguments))
        lines |= {Line(*line) for line in browser.evaluate(tab, MEASURE) if line[0].isascii()}

misfits = sorted(line for line in lines if not is_true_to_type(line))
assert not misfits, "\n".join(map(str, misfits))

seen = {(line.face, char) for line in lines for char in line.text}
wanted = {(face, char) for face in FACES for char in VISIBLE + " "}
assert seen == wanted, seen ^ wanted
