# Notes

## Open question
Rule 4 says that no word runs off its patch, but README.md gives a capital with two accents as a
limit. Should the rule allow that, or should such a patch be taller? That would change some cards.

## Rules that must always hold
1. However the sisters are paired, each pair disagrees about exactly one detail, and the six folding
   orders tell six holidays that differ by more than straight or curly marks.
2. Exactly one window passes through all three flaps. It shows the thing they all remember, whole
   and in order, however its lines break.
3. When I fold the card, every window lines up with the words under it, every word is upright, and
   the card reads as the printed tellings do. No cut leaves a piece falling out, apart from a
   window's scrap.
4. Every telling reads as whole sentences, and no word is lost, is cut through or runs off its
   patch. I answer for the grammar of what I type, and the program answers for what it adds.
5. A memory without brackets appears word for word, on the story arm and in all six tellings, unless
   a `--says` corrects it or the sisters correct a known thing. They do that only where README.md
   says that they may, and so never in a memory with a quotation mark or a `--says`.
6. The first capital changes one letter of what I typed at most.
7. No sentence that's accepted has a right-to-left letter.
8. Whenever a sister is folded last, the card shows every version that `--says` gave her, on her own
   patch.
9. Each sister has a pattern and a family of colours of her own, and wears any colour that she
   chose. So two who choose from one family are refused.
10. Adding `--says` changes nothing that the seed picks, be it a cloth or an invented name, memory
    or agreed sentence. Adding `--wears` changes no word, motif or cut.
11. `--show cloths` names the cloths that the sheet and the preview really have.

## Other rules

### Any words
- The names and memories that I give come first, and invented ones fill the places after.
- Characters that can't be printed are refused, and so is `|` in `--agreed`. So is a word, a name or
  a version with no width, such as an accent by itself.
- A right-to-left letter is the first thing that a sentence is refused for. The digits and
  punctuation of such a script aren't letters, and are accepted.
- Two names, or two sisters' versions, that differ only in case or invisible characters are refused.
- The first capital passes over any run of `" ' “ ‘ „ « (` at the very start, and no further. The
  next character gets it, unless a capital comes straight after, as in "iPhones". That goes for
  `--agreed` and for each version of a memory by itself, but not for names.
- A letter and its accents count as one, for the first capital, before an apostrophe, and at either
  end of the words that a `--says` quotes.

### Memories
- Whatever touches a memory's brackets, be it punctuation or a word, goes on the patch with the
  detail.
- A space just inside a bracket or beside a `|` is kept if it parts two words, as in
  `a goat[.| and a cow.]`. It's refused where it might only be padding, as in `un[happy | kind]`. It
  isn't lost, and so isn't refused, if there's one just outside too, or it begins the memory. A
  possessive has a small `s`, with no letter or digit after it.
- Memories are refused if a sentence that closes one version of a memory also opens a version of the
  next, so that two orders would read the same.
- The "We" or "I" that leads to a known thing is read after the first capital, and past any opening
  marks. So "we met a goat" and "(We met a goat.)" are corrected, but "WE met a goat" isn't.

### `--says` and `--wears`
- A name with a colon in it can't be used in either.
- The words of a `--says` are looked for in what I typed, and not in added or invented sentences.
  Finds that overlap count separately, so `ha ha` is twice in `ha ha ha`. `ß` matches `SS`, but an
  accent has to match.
- A sister who sides with the story counts as correcting that memory. Her version gets its capital
  and loses its full stop as any other does, and is otherwise printed as she typed it, even if its
  case isn't the story's. If she's the only one, it's refused.
- A version that's only a full stop is refused as blank, if the memory has one next.
- If the whole card is too full, or two orders would read the same, the refusal quotes every
  `--says`.
- Each `--wears` is read before their colours are compared, so a wrong or repeated one is refused
  before two of one family are.

### The card
- Each flap repeats the linking words between the details.
- Long words are set smaller before they're refused, and are never cut short. A name can have about
  35 letters. A version or a word is never broken across rows, so it can have about 60, and several
  long ones fill the card sooner.
- Rows break at spaces and run from left to right. Letters that Times lacks need a font on the
  machine that prints the card, and are stretched or squeezed to an estimated width.
- The round window's lines may break after `-` or Unicode's hyphen (U+2010), but not between two of
  them, nor after a dash or a non-breaking hyphen.
- The longest word of a refused `--agreed` is the first with the most characters, without the marks
  at its ends. "Weston-super-Mare" is one word there.
- Three names that would be under 2.6 mm on one line get a line each on the back of the card.
- The preview's captions don't wrap. They shrink, to 1.5 mm with three of the longest names.
- The sheet asks a browser to print it landscape, with no margins but its own.

### The command
- It exits with 2 if it refuses the command line, and with 1 if it can't write. `-o` replaces a
  file.
