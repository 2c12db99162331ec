# Who Gets the Last Word

A printable folding card in which three sisters' cut-out flaps correct one holiday story, with a
different telling for every folding order.

The command writes an SVG of a paper cross. One arm is the story, and the other three are the
sisters, each in her own wax print. Each pair of them disagrees about one detail, and whichever of
the two lies higher wins. One round window passes through all three, to the thing they all remember.

## Making a card

`stet build` writes the program to tmp/main.

    tmp/main -o card.svg

    tmp/main Ama Efua Abena -o card.svg \
      -m "We took [the ferry|a fishing boat|a raft] to the island." \
      -m "We met a goat." \
      -m "Papa lost his hat." \
      --agreed "The water was so warm."

    tmp/main Ama Efua Abena -m "We took the ferry to Gozo." --show sisters \
      --says "Abena: the ferry|a raft" --says "Ama: the ferry|a canoe"

    tmp/main Ama Efua Abena --seed 5 --wears "Abena: green" -o card.svg

    tmp/main --seed 5 --show folded -o preview.svg
    tmp/main --seed 5 --show tellings

Give up to three names, up to three memories and one `--agreed` sentence. It invents the rest.

- The card is made for English, and its own words are English. Other languages that run from left to
  right are accepted. A memory or `--agreed` with even one letter of a right-to-left script, such as
  Hebrew or Arabic, is refused. Names may be in any script.
- A sentence has to end with `.`, `!`, `?` or `…`, which any of `" ' ” ’ » )` may follow, with no
  space between. Other endings, such as `。`, `.“` and `! »`, are refused.
- A memory is a whole sentence, with its full stop. In its brackets go the story's version of a
  detail, and then two sisters' corrections. With only one correction, the elder of the two sides
  with the story.
- Keep spaces outside the brackets. A memory is refused if one inside them would be dropped before
  `'`, `’`, `"` or `-` with a letter or digit straight after, as in `[saw |loved ]'Jaws'`. Move the
  space outside, or remove it. A possessive `'s` or `’s` isn't refused, so `[ Papa | Mum ]'s` is
  "Mum's". Nor is a space that's dropped before any other mark, so `[saw |had ].5` is "had.5".
- Without brackets or a `--says`, the sisters correct [a thing that they know](#known-things), such
  as "the ferry" or "a goat", or else keep your memory whole and dispute a separate sentence after
  it. The memory's place picks that sentence, whatever the seed, and its versions are the story's,
  the elder's and the younger's:
  1. `We [smiled|cheered|sulked].`
  2. `It was [fine|wonderful|dreadful].`
  3. `We still [talk|laugh|argue] about it.`

  So the story reads "It rained all week. We smiled.", and the tellings have "We cheered." or "We
  sulked." Your words only get their spaces tidied and a first capital. The added sentence takes room
  on the card, and what doesn't fit is refused.
- The round window holds about 60 letters of `--agreed`, and fewer if its words are long. Its lines
  break at spaces. If it doesn't fit that way, they may also break after a hyphen, as in
  "Weston-super-Mare", but not after one that begins a word, as in "-5". No hyphen is ever added, and
  `--show tellings` keeps the sentence as you typed it. If it still doesn't fit, the refusal quotes
  its longest word.
- The card holds about 300 letters of memories, and the added and invented sentences count. So a long
  memory may fit with one seed and not with another. Give all three, and the seed doesn't matter.
- Wherever words or names are looked for or compared, `'`, `‘` and `’` count as the same, and so do
  `"`, `“` and `”`. So `Papa’s` finds `Papa's`, and is no correction of it. Each is printed as you
  typed it. Other marks, such as `„`, `«` and `´`, match only themselves.
- Brackets and `--says` let you choose what's disputed, and both work inside a quotation too.
- `--show folded` draws the card in all six orders, and `--show tellings` prints their words.
- `--show sisters` lists each sister's two memories as she tells them, and whom she's against in
  each, so that she can approve her words before you print.
- `--show cloths` lists each sister's colour and motif.
- The same `--seed`, words and colours make the same card. If you give no seed, it tells you the one
  it chose.

Print the sheet landscape, on one side of A4 or Letter, without adding margins. Cut out the cross
and its six windows, and lay it face down. Fold in the story, and then the sisters in any order. The
card is 88 × 64 mm.

## Known things

The sisters know the ferry, a ferry, a boat, the bus, the train, the car, a goat, the goat, a dog, a
crab, a fish, a shell, a sandcastle, the map, the tent and the beach. They look for each in small
letters, at its first mention, and correct the first in that list for which all of this holds:

1. It ends the memory, or else "across", "at", "by", "for", "from", "in", "on", "to" or "with" comes
   next, in small letters, with more after it.
2. The memory has no word such as "was" or "it", and no `'s`. If a correction is plural, no other
   word may need just one thing, as in "a goat on the hill eats". That's judged by spelling alone.
3. It comes straight after one of those nine words, in any case, or straight after the memory's
   first two words when the first is "We" or "I". Only a space may come between those words.
   "Didn't" and "drive-in" are one word each.
4. The memory has no quotation mark anywhere, so that nobody is misquoted. That's any of
   `" “ ” „ ‘ « »`, or a `'` with no letter or digit just before it.

So "We met a goat." and "Papa ran for the bus." are corrected, and "We met Billy the goat." is kept
whole. The rule doesn't parse English, and has limits:

- It passes over some harmless corrections, as in "Papa caught a crab." Use brackets for those.
- Speech without quotation marks can be changed, as in "Papa said, run for the bus."
- Later mentions stay as they are, as in "We met two goats on the hill. That goat bit Papa."
- It takes no notice of meaning, so "I am a goat." can become "I am two goats."

## What a sister says

`--says "Abena: the ferry|a raft"` puts Abena's raft on her own flap. Repeat it, in any order.

- Before the first colon goes one of the names that you gave, in any case. Then come the story's
  words, one `|`, and her version, with no square brackets.
- The words have to be found exactly once in all your memories that have no brackets. Case is
  ignored, and no letter or digit may touch either end, so `hat` isn't in `that`, but `Papa` is in
  `Papa's`.
- That memory then works as if you'd put brackets round those words. The story keeps your spelling,
  and gets no added sentence and no correction of a known thing.
- Two things differ from brackets, and both happen before the sisters' versions are compared:
  - If the quoted words have a first capital in the memory, and follow `.`, `!` or `?` and a space,
    her version gets a first capital, as at the start of a memory. That's so after "Mr." too, so use
    brackets for "Mr. de Souza". It isn't so after `…`, or if a quotation mark comes between.
  - If her version ends with a full stop and the memory has one next, hers is dropped. Other marks
    stay, so `a raft!` before a full stop reads "a raft!."
- One or two sisters may correct a memory, once each, and both have to quote the same words. A
  sister may repeat the story's words, to side with it. One who corrects alone is paired with a
  sister who keeps the story's version. The two always have to differ.
- It changes nothing that the seed picks.

## What a sister wears

`--wears "Abena: green"` puts Abena's motif on green. Repeat it, in any order, once for each sister
who chooses. The colours are red, pink, yellow, orange, blue, teal and green.

    $ tmp/main Ama Efua Abena --seed 5 --wears "Abena: green" --show cloths
    Ama: pink fans
    Efua: orange cowries
    Abena: green leaves

- Before the first colon goes one of the names that you gave, and after it one colour, both in any
  case.
- Her dyes, her patches, her name tag and her marks on the back follow. No word, motif or cut changes.
  The seed picks her motif: ripples, fish, cowries, fans, hibiscus or leaves.
- Each sister has colours of her own, so that you can tell whose patch is whose. One wears red or
  pink, one yellow or orange, and one blue, teal or green. Two choices from one family are refused.
- A sister who doesn't choose keeps the seed's pick, unless another takes its family. Then she gets
  the colour that the seed picked from the family that's left. If Abena chose red above, Ama would
  wear teal.

## Who disputes what

The memories stay in your order, and each pair of sisters disputes exactly one. The pairs rank:

1. the first and second sisters
2. the second and third
3. the first and third

A memory's pair includes every sister who corrects it. Memory 1 gets the earliest pair that lets the
rest work, and then memory 2 does. So without `--says`, the three memories get the three pairs in
that order. In the example above, Ama and Abena take the ferry, which leaves memory 2 to Ama and
Efua, and memory 3 to Efua and Abena.

A memory that no `--says` corrects gives its elder's and younger's versions to the elder and younger
of the pair that it gets. It's refused if the same two sisters correct two memories, or if one
corrects all three.

## What's proved

No card is made if a memory, `--agreed` or what follows the name in a `--says`, as you typed it, has
a right-to-left letter. Which letters those are, and what the refusal says, are only tested.

The rules below are proved for the steps that plan a card, however the sisters are paired. These
jobs around them are only tested:

- reading what you type, including a sister's name, her colour and the words that she quotes
- accepting ordinary words, since the rules allow a card to be refused
- passing the words and their layout from one step to the next
- drawing the plan as SVG, and printing the lists of `--show tellings`, `sisters` and `cloths`

The words:

- Whenever a sister is folded last, the card shows every version that `--says` gave her, on her own
  patch. That the rest of that memory is kept, and her version gets its capital and punctuation, is
  only tested.
- The two sisters who dispute a memory include everyone who corrects it. If any pairing allows that,
  the earliest is chosen.
- A `--says` changes no name, no other memory's words, and nothing in the agreed sentence.
- The story has its own version of each detail. The folded card shows the version of whichever of
  the two sisters lies higher.
- Any two folding orders differ in at least one of the three memories. This rests on the two
  sisters' versions being different, which is checked on every run. One character is enough.

The paper:

- Each pair of sisters patches exactly one detail in common. The agreed sentence is the only part of
  the story that shows through all three flaps.
- Folding brings every point of every arm to its place on the card, upright and not mirrored, for
  paper with no thickness.
- The patches hold every word of the three memories, and each detail, once and in order. No two
  patches touch, and they run in reading order.
- Each flap has the round window, a window over each patch that she leaves alone, and no others.
- No window touches another on its flap, or that flap's patches or name. Each stays 2 mm inside a
  rectangle that's meant to be solid paper. That the flap is cut outside it is only tested.
- Each patch is wide enough for anyone's version, and each name fits the room for its tag, in type
  of 2.6 mm or more. The agreed sentence's lines stay 1 mm inside the round window, in type of
  2.2 mm or more. All this goes by how the program measures Times, which is only tested. That a patch
  is tall enough for its words is only tested.
- However the agreed sentence's lines break, they have all of its characters but the spaces, once and
  in order. That its spaces are kept, and where its lines may break, are only tested.

The cloths:

- With or without `--wears`, no two sisters get the same motif, or colours of the same family. That
  they really look different is only tested.
- A sister who chose a colour is given a cloth of that colour, for both the sheet and the preview.
- `--wears` changes nobody's motif. A sister who doesn't choose keeps her colour, unless another
  takes its family. That no word or cut changes is only tested.
- Once each `--wears` has been accepted, the colours are refused only if two are from one family.

## What's checked on every run

- The six holidays differ when they're read end to end, leaving out the name on top, and by more
  than case or straight and curly marks.
- Every version of a memory ends as a sentence.
- The patches stay in their part of the card.

## What's only tested

The scripts in test/ run the built program on 72 cards: invented ones, ones from known words, two
with `--says` in each of the six pairings, ten with `--wears`, and the fullest. They see its SVG
through test/picture.py, a small model of what's painted over what, which takes each line of words as
a box. Only test/paper.py and test/widths.py use a browser.

- test/fold.py cuts out each sheet and folds it in all six orders. The cross stays in one piece, the
  words are upright and show whole even if a fold is 0.6 mm out, and each order reads as
  `--show tellings` says. On 34 of the cards, the story arm and every order are also compared with
  what was typed.
- test/look.py looks at each sheet. No word is covered, cut, too small or off its patch, and each
  has a contrast of at least 4.5 to 1 with its ground. The lines to cut and fold along can be seen.
  The three flaps are crackled, differ in pattern and hue, and have their corrections on their own
  colour. The key on the back shows each of the six orders once.
- test/preview.py reads each card of `--show folded`. It shows its caption's telling, upright and in
  the sheet's colours.
- test/cloths.py finds each sister's ground, dyes and motif on the sheet and in the preview. They're
  what `--show cloths` says. Taking `--wears` away changes nothing in either SVG but colours.
- test/paper.py prints three sheets to PDF from Chromium, on A4 and on Letter. Each comes out on one
  page, whole and at its true size. It's skipped where there's no Chromium.
- test/widths.py has Chromium set the words of seven cards in the font that it finds for them, with
  every printable ASCII character in both faces. Apart from kerning, no line is squeezed or stretched
  by more than rounding. It's skipped where there's no Chromium, and fails if that has no Times or
  look-alike.
- Each printable ASCII character, in both faces, is measured as wide as it is in Liberation Serif,
  which has the widths of Times, and the SVG names only such fonts. Other characters' widths are
  estimates, and aren't compared with real type.
- Unless the sisters correct a known thing in it, a memory without brackets or a `--says` appears
  word for word, on the story arm and in all six tellings. One with a quotation mark always does.
- A memory that a `--says` corrects makes the card that brackets would, but for her capital after a
  sentence and her spare full stop.
- What `--show sisters` prints, and which names, `--says` or `--wears` a refusal gives.
- Which colour a sister gets when her family is taken, for all 512 ways to choose, on two seeds.
- A sentence is refused for any right-to-left letter in Unicode 17, and for no other letter.
- The first capital changes one letter at most.
- Which spaces inside brackets are kept, dropped or refused.
- Straight and curly marks count as the same in names, versions, quoted words and whole holidays.
- Where a known thing is corrected, for each of them after generated openings of up to four words.
- A correction doesn't make one thing several in 149 sample sentences that need just one. The
  program doesn't parse English, so read `--show tellings` before you print.
- A seed picks the same cloths whatever the words are, and `--says` changes nothing that it invents.
- Invented memories begin and end as sentences. Their grammar was checked by reading them.

No card has been folded on real paper yet.
