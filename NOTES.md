# Notes

## Rules that must always hold
1. However the sisters are paired, the six folding orders tell six different holidays, and each pair
   disagrees about exactly one detail.
2. Exactly one window passes through all three flaps, and it shows the thing they all remember.
3. When I fold the card, every window lines up with the words under it, and every word is upright.
   However the sisters are paired, the folded card reads as the printed tellings do.
4. No cut leaves a piece falling out, or cuts through a word. A window's scrap doesn't count.
5. Every telling reads as whole sentences, and none of my words is lost or runs off its patch. I
   answer for the grammar of what I type, and the program answers for what it adds.
6. Each sister has a pattern and colours of her own. No two wear colours of one family: red and
   pink; yellow and orange; or blue, teal and green. Two who choose from one family are refused.
7. Unless a `--says` or the sisters' correction of a known thing changes it, a memory without
   brackets appears word for word, on the story arm and in all six tellings. They correct no known
   thing in a memory with a quotation mark or a `--says`.
8. No sentence that's accepted has a right-to-left letter.
9. The first capital changes one letter of what I typed at most.
10. Whenever a sister is folded last, the card shows every version that `--says` gave her, on her
    own patch.
11. Adding `--says` changes nothing that the seed picks: the cloths, and the invented names, memories
    and agreed sentence.
12. On every card that's made, a sister who chose a colour wears it.
13. `--wears` changes no word, motif or cut on the card.
14. `--show cloths` names the cloths that the sheet and the preview really have.
15. A known thing is corrected only where README.md says that it may be.
16. No two holidays differ only in straight or curly marks.
17. The round window shows all of `--agreed`, in order, however its lines break.

## Other rules
- Each memory in turn gets the earliest pair that includes all who correct it and lets the rest
  work. The pairs rank first and second sisters, second and third, and then first and third.
- A sister who sides with the story counts as correcting that memory. Her version gets its capital
  and loses its full stop as any other does, and is otherwise printed as she typed it, even if its
  case isn't the story's. If she's the only one, it's refused.
- A version that's only a full stop is refused as blank, if the memory has one next.
- The words of a `--says` are looked for in what I typed, and not in added or invented sentences.
  Finds that overlap count separately, so `ha ha` is twice in `ha ha ha`. `ß` matches `SS`, but an
  accent has to match.
- A name with a colon in it can't be used in `--says` or `--wears`.
- If the whole card is too full, or two orders would read the same, the refusal quotes every `--says`.
- The "We" or "I" that leads to a known thing is read after the first capital, and past any opening
  marks. So "we met a goat" and "(We met a goat.)" are corrected, but "WE met a goat" isn't.
- Each flap repeats the linking words between the details.
- The names and memories that the user gives come first, and invented ones fill the places after.
- The first capital passes over any run of `" ' “ ‘ „ « (` at the very start, and no further. The next
  character gets it, unless a capital comes straight after, as in "iPhones". That goes for `--agreed`
  and for each version of a memory by itself, but not for names.
- A letter and its accents count as one, for the first capital, before an apostrophe, and at either
  end of the words that a `--says` quotes.
- A right-to-left letter is the first thing that a sentence is refused for. The digits and
  punctuation of such a script aren't letters, and are accepted.
- Whatever touches a memory's brackets, be it punctuation or a word, goes on the patch with the
  detail. A space just inside a bracket or beside a `|` is kept if it parts two words, as in
  `a goat[.| and a cow.]`. It's refused where it might only be padding, as in `un[happy | kind]`.
- A space just inside the brackets isn't lost, and so isn't refused, if there's one just outside too,
  or it begins the memory. A possessive has a small `s`, with no letter or digit after it.
- Two names, or two sisters' versions, that differ only in case, invisible characters or straight
  and curly marks are refused.
- Memories are refused if two orders would read the same, apart from the name on top. That can happen
  when a sentence closes one version of a memory and opens a version of the next.
- Characters that can't be printed are refused, and so is `|` in `--agreed`. So is a word, a name or
  a version with no width, such as an accent by itself.
- Long words are set smaller, down to 2.6 mm, or 2.2 mm in the round window. What still doesn't fit
  is refused, and never cut short: about 300 letters of memories, 60 of `--agreed` or 35 of a name.
  The sentences that the program adds or invents count toward the 300. A version or a word is never
  broken across rows, so it can have about 60, and several long ones fill the card sooner.
- The round window's lines may break after `-` or Unicode's hyphen (U+2010), but not between two of
  them, nor after a dash or a non-breaking hyphen.
- The longest word of a refused `--agreed` is the first with the most characters, without the marks
  at its ends. "Weston-super-Mare" is one word there.
- Three names that would be under 2.6 mm on one line get a line each on the back of the card.
- Rows break at spaces and run from left to right. Letters that Times lacks need a font on the
  machine that prints the card, and are stretched or squeezed to an estimated width.
- The preview's captions don't wrap. They shrink, to 1.5 mm with three of the longest names.
- The sheet asks a browser to print it landscape, with no margins but its own.
- A seed picks the same cloths whatever the words are.
- Each `--wears` is read before their colours are compared, so a wrong or repeated one is refused
  before two of one family are.
- It exits with 2 if it refuses the command line, and with 1 if it can't write. `-o` replaces a file.
