# Notes

## Open questions
- **Does a window's scrap count as "a piece falling out"?** I took it that it doesn't. A window is
  cut right out, and the rule is that all the rest of the cross stays in one piece.
- **May the sisters agree on the words between the details?** Only one window passes through all
  three flaps, so words such as "we took" can't come from the story arm. Each flap repeats them.
- **Who answers for the grammar of a memory that the user gives?** The user does. The command asks
  for a whole sentence and keeps its words in order, but it doesn't parse English.

## Rules that must always hold
1. The six folding orders tell six different holidays, and each pair of sisters disagrees about
   exactly one detail.
2. Exactly one window passes through all three flaps, and it shows the thing they all remember.
3. When I fold the card, every window lines up with the words under it, and every word is upright.
4. No cut leaves a piece falling out, or cuts through a word.
5. Every telling reads as whole sentences, and none of my words is lost or runs off its patch.
6. Each sister has a pattern and colours of her own.

## Other rules
- The first memory is disputed by the first and second sisters, the second by the second and third,
  and the third by the first and third.
- The names and memories that the user gives come first, and invented ones fill the places after.
- A sentence has to end with . ! ? or …, perhaps before a closing quote. It's given a capital.
- Punctuation that touches a memory's brackets goes on the patch with the detail.
- Two names, or two sisters' versions, that differ only in case or invisible characters are refused.
- Characters that can't be printed are refused, and so is `|` in `--agreed`.
- Long words are set smaller, down to 2.6 mm, or 2.2 mm in the round window. What still doesn't fit
  is refused, and never cut short: about 300 letters of memories, 60 of `--agreed` or 35 of a name.
- Rows break at spaces and run from left to right. Letters that Times lacks need a font on the
  machine that prints the card.
- A seed picks the same cloths whatever the words are.
- It exits with 2 if it refuses the command line, and with 1 if it can't write. `-o` replaces a file.
