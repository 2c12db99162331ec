# Who Gets the Last Word

This program makes a folding card on which three sisters correct one holiday story. You give it
their names and a few memories, or let it invent them, and it draws a paper cross for you to print
and cut out.

One arm of the cross is the story. The other three are the sisters, each in her own wax print, and
they fold over it in any order. Each pair of sisters disagrees about one detail, and whichever of
the two lies higher wins, so the six orders tell six different holidays. One round window passes
through all three flaps, to the one thing that they all remember.

## Making a card

Run `stet build`, which writes the program to tmp/main. Then give it up to three names, eldest
first, up to three memories with `-m`, and the sentence that they all agree on.

    $ tmp/main Ama Efua Abena --seed 5 -o card.svg \
        -m "We took [the ferry|a fishing boat|a raft] to the island." \
        -m "We met a goat." \
        -m "Papa lost his hat." \
        --agreed "The water was so warm."

That saves the sheet as card.svg. Each memory is a whole sentence, with its full stop. The first one
here says what's disputed: its brackets hold the story's version, and then two sisters' corrections.
The other two leave it to the sisters, who will correct the goat, and add a sentence after the hat.

The program invents whatever you leave out, so `tmp/main -o card.svg` makes a card too. The seed is
a number that picks the cloths and all that's invented. The same seed, words and colours always make
the same card, and a seed keeps its cloths if you change the words. If you give no seed, the program
tells you the one that it chose.

You can also [give one sister her own words](#what-a-sister-says) with `--says`, and
[choose her colour](#what-a-sister-wears) with `--wears`.

## Checking it

The program doesn't understand what you write, so read the card before you print it. Run the same
command with `--show sisters` in place of `-o card.svg`. It lists each sister's two memories as she
tells them, and whom she's against in each, so that she can approve her words.

    $ tmp/main Ama Efua Abena --seed 5 --show sisters \
        -m "We took [the ferry|a fishing boat|a raft] to the island." \
        -m "We met a goat." \
        -m "Papa lost his hat." \
        --agreed "The water was so warm."
    Ama
      against Efua: We took a fishing boat to the island.
      against Abena: Papa lost his hat. We still laugh about it.

    Efua
      against Ama: We took a raft to the island.
      against Abena: We met two goats.

    Abena
      against Efua: We met a small donkey.
      against Ama: Papa lost his hat. We still argue about it.

There are three more ways to check a card:

- `--show tellings` prints what the card says in each of the six orders.
- `--show folded -o preview.svg` draws the card folded in all six orders.
- `--show cloths` lists each sister's colour and motif.

## Printing and folding it

1. Open card.svg in a web browser. Print it landscape, on one side of A4 or Letter, without adding
   margins.
2. Cut around the cross. Then cut out the six white windows that are marked with scissors.
3. Lay the cross face down, and fold in the story along its dashed line.
4. Fold the three sisters over it in any order, and read the card. Then try another order.

The folded card is 88 × 64 mm, and needs no glue. If Ama is folded first, then Efua and then Abena,
the card above reads:

> We took a raft to the island. We met a small donkey. Papa lost his hat. We still argue about it.
> Abena gets the last word: The water was so warm.

## Limits

- The card holds about 300 letters of memories, and the added and invented sentences count. So a
  long memory may fit with one seed and not with another. If you give all three memories, the seed
  doesn't matter. The round window holds about 60 letters of `--agreed`, and fewer if its words are
  long. What doesn't fit is refused.
- The added sentence takes no notice of the memory, so "Grandma died that summer." can be followed
  by "We cheered." Brackets or `--says` avoid that.
- The card is made for English, and its own words are English. Other languages that run from left to
  right are accepted. A memory or `--agreed` with even one letter of a right-to-left script, such as
  Hebrew or Arabic, is refused. Names may be in any script.
- A capital with two accents, as in "Ấn Độ", can reach past the top of its patch.
- Arabic digits with spaces between them, as in `١ ٢ ٣`, can be shown in reverse order.
- A second `--agreed` or `--seed` replaces the first.

## The finer rules

### Sentences

A sentence has to end with `.`, `!`, `?` or `…`, which any of `" ' ” ’ » )` may follow, with no
space between. Other endings, such as `。`, `.“` and `! »`, are refused. The program tidies a
sentence's spaces, and gives it a first capital.

Wherever words or names are looked for or compared, `'`, `‘` and `’` count as the same, and so do
`"`, `“` and `”`. So `Papa’s` finds `Papa's`, and is no correction of it. Each is printed as you
typed it. Other marks, such as `„`, `«` and `´`, match only themselves.

In the round window, lines break at spaces. If the sentence doesn't fit that way, they may also
break after a hyphen, as in "Weston-super-Mare", but not after one that begins a word, as in "-5".
No hyphen is ever added, and `--show tellings` keeps the sentence as you typed it. If it still
doesn't fit, the refusal quotes its longest word.

### Memories with brackets

In the brackets go the story's version of a detail, and then the elder and the younger sister's
corrections. If you give only one correction, the elder of the two sides with the story. Brackets
work inside a quotation too, and so does `--says`.

Keep spaces outside the brackets. A memory is refused if one inside them would be dropped before
`'`, `’`, `"` or `-` with a letter or digit straight after, as in `[saw |loved ]'Jaws'`. Move the
space outside, or remove it. A possessive `'s` or `’s` isn't refused, so `[ Papa | Mum ]'s` is
"Mum's". Nor is a space that's dropped before any other mark, so `[saw |had ].5` is "had.5".

### Memories without brackets

If a memory has no brackets and no `--says`, the sisters correct
[a thing that they know](#known-things), such as "the ferry" or "a goat". If there's none that they
may correct, they keep your memory whole and dispute a separate sentence after it. The memory's
place picks that sentence, whatever the seed, and its versions are the story's, the elder's and the
younger's:

1. `We [smiled|cheered|sulked].`
2. `It was [fine|wonderful|dreadful].`
3. `We still [talk|laugh|argue] about it.`

So the story reads "It rained all week. We smiled.", and the tellings have "We cheered." or "We
sulked."

### Known things

The sisters know the ferry, a ferry, a boat, the bus, the train, the car, a goat, the goat, a dog, a
crab, a fish, a shell, a sandcastle, the map, the tent and the beach. They look for each in small
letters, at its first mention, and correct the first in that list for which all of this holds:

1. It ends the memory, or else "across", "at", "by", "for", "from", "in", "on", "to" or "with" comes
   next, in small letters, with more after it.
2. The memory has no word such as "was" or "it", and no `'s`. If a correction is plural, no other
   word may need just one thing, as in "a goat on the hill eats". That's judged by spelling alone.
3. It comes straight after one of those nine words, in any case, or straight after the memory's
   first two words when the first is "We" or "I". Only a space may come between those words.
   "Didn't" and "drive-in" are one word each.
4. The memory has no quotation mark anywhere, so that nobody is misquoted. That's any of
   `" “ ” „ ‘ « »`, or a `'` with no letter or digit just before it.

So "We met a goat." and "Papa ran for the bus." are corrected, and "We met Billy the goat." is kept
whole. The rule doesn't parse English, and has limits:

- It passes over some harmless corrections, as in "Papa caught a crab." Use brackets for those.
- Speech without quotation marks can be changed, as in "Papa said, run for the bus."
- Later mentions stay as they are, as in "We met two goats on the hill. That goat bit Papa."
- It takes no notice of meaning, so "I am a goat." can become "I am two goats."

### What a sister says

A `--says` puts one sister's version on her own flap. You can repeat it, in any order.

    $ tmp/main Ama Efua Abena --seed 5 -m "We took the ferry to Gozo." --show sisters \
        --says "Abena: the ferry|a raft" --says "Ama: the ferry|a canoe"
    Ama
      against Abena: We took a canoe to Gozo.
      against Efua: We buried the radio in the sand.

    Efua
      against Ama: We buried the car keys in the sand.
      against Abena: At dusk Mama sang a sea shanty.

    Abena
      against Ama: We took a raft to Gozo.
      against Efua: At dusk Mama sang out of tune.

- Before the first colon goes one of the names that you gave, in any case. Then come the story's
  words, one `|`, and her version, with no square brackets.
- The words have to be found exactly once in all your memories that have no brackets. Case is
  ignored, and no letter or digit may touch either end, so `hat` isn't in `that`, but `Papa` is in
  `Papa's`.
- That memory then works as if you'd put brackets round those words. The story keeps your spelling,
  and gets no added sentence and no correction of a known thing.
- Two things differ from brackets, and both happen before the sisters' versions are compared:
  - If the quoted words have a first capital in the memory, and follow `.`, `!` or `?` and a space,
    her version gets a first capital, as at the start of a memory. That's so after "Mr." too, so use
    brackets for "Mr. de Souza". It isn't so after `…`, or if a quotation mark comes between.
  - If her version ends with a full stop and the memory has one next, hers is dropped. Other marks
    stay, so `a raft!` before a full stop reads "a raft!."
- One or two sisters may correct a memory, once each, and both have to quote the same words. A
  sister may repeat the story's words, to side with it. One who corrects alone is paired with a
  sister who keeps the story's version. The two always have to differ.
- It changes nothing that the seed picks.

### What a sister wears

`--wears "Abena: green"` puts Abena's motif on green. Repeat it, in any order, once for each sister
who chooses. The colours are red, pink, yellow, orange, blue, teal and green.

    $ tmp/main Ama Efua Abena --seed 5 --wears "Abena: green" --show cloths
    Ama: pink fans
    Efua: orange cowries
    Abena: green leaves

- Before the first colon goes one of the names that you gave, and after it one colour, both in any
  case.
- Her dyes, her patches, her name tag and her marks on the back follow. No word, motif or cut
  changes. The seed picks her motif: ripples, fish, cowries, fans, hibiscus or leaves.
- Each sister has colours of her own, so that you can tell whose patch is whose. One wears red or
  pink, one yellow or orange, and one blue, teal or green. Two choices from one family are refused.
- A sister who doesn't choose keeps the seed's pick, unless another takes its family. Then she gets
  the colour that the seed picked from the family that's left. If Abena chose red above, Ama would
  wear teal.

### Who disputes what

The memories stay in your order, and each pair of sisters disputes exactly one. The pairs rank:

1. the first and second sisters
2. the second and third
3. the first and third

A memory's pair includes every sister who corrects it. Memory 1 gets the earliest pair that lets the
rest work, and then memory 2 does. So without `--says`, the three memories get the three pairs in
that order. In the example of `--says`, Ama and Abena take the ferry, which leaves memory 2 to Ama
and Efua, and memory 3 to Efua and Abena.

A memory that no `--says` corrects gives its elder's and younger's versions to the elder and younger
of the pair that it gets. It's refused if the same two sisters correct two memories, or if one
corrects all three.

## What's proved

No card is made if a memory, `--agreed` or what follows the name in a `--says`, as you typed it, has
a letter that the program counts as right-to-left.

Each of the other rules is proved for one step in planning a card, however the sisters are paired.
The proofs don't cover reading your words, passing them between steps, or drawing the result.

These are proved about the words:

- Whenever a sister is folded last, the card shows every version that `--says` gave her, on her own
  patch.
- The two sisters who dispute a memory include everyone who corrects it. If any pairing allows that,
  the earliest is chosen.
- A `--says` changes no name, no other memory's words, and nothing in the agreed sentence.
- The story has its own version of each detail. The folded card shows the version of whichever of
  the two sisters lies higher.
- Given that the two sisters' versions of each memory differ, any two folding orders differ in at
  least one of the three memories. One character counts as a difference.

These are proved about the paper:

- Each pair of sisters patches exactly one detail in common. The agreed sentence is the only part of
  the story that shows through all three flaps.
- Folding brings every point of every arm to its place on the card, upright and not mirrored, for
  paper with no thickness.
- The patches hold every word of the three memories, and each detail, once and in order. No two
  patches touch, and they run in reading order.
- Each flap has the round window, a window over each patch that she leaves alone, and no others.
- No window touches another on its flap, or that flap's patches or name. Each stays 2 mm inside a
  rectangle that's meant to be solid paper.
- By the program's own measure of the type, each patch is wide enough for anyone's version, and each
  name fits the room for its tag, in type of 2.6 mm or more. By the same measure, the agreed
  sentence's lines stay 1 mm inside the round window, in type of 2.2 mm or more.
- However the agreed sentence's lines break, they have all of its characters but the spaces, once
  and in order.

These are proved about the cloths:

- With or without `--wears`, no two sisters get the same motif, or colours of the same family.
- A sister who chose a colour is given a cloth of that colour, for both the sheet and the preview.
- `--wears` changes nobody's motif. A sister who doesn't choose keeps her colour, unless another
  takes its family.
- Once each `--wears` has been accepted, the colours are refused only if two are from one family.

## What's checked on every run

The program checks these rules each time, and makes no card that breaks one.

- The two sisters who dispute a memory have different versions of it.
- The six holidays differ when they're read end to end, leaving out the name on top, and by more
  than case or straight and curly marks.
- Every version of a memory ends as a sentence.
- The patches stay in their part of the card.

## What's only tested

Everything else is only tested. That includes these jobs around the proved steps:

- reading what you type, including a sister's name, her colour and the words that she quotes
- accepting ordinary words, since the proved rules allow a card to be refused
- passing the words and their layout from one step to the next
- drawing the plan as SVG, and printing the lists of `--show tellings`, `sisters` and `cloths`
- wording each refusal, and choosing which one comes first

The tests in src/ are beside the modules that they try. Those in src/command/ run the whole command,
and have a file for each feature. Between them, they check these things:

- A sentence is refused for any right-to-left letter in Unicode 17, and for no other letter.
- The first capital changes one letter at most.
- Straight and curly marks count as the same in names, versions, quoted words and whole holidays.
- Spaces inside brackets are kept, dropped or refused as the rules say.
- Unless the sisters correct a known thing in it, a memory without brackets or a `--says` appears
  word for word in all six tellings. One with a quotation mark always does.
- Each known thing is corrected only where it may be, after generated openings of up to four words.
- A correction doesn't make one thing several, in 149 sample sentences that need just one.
- A memory that a `--says` corrects keeps the rest of its words, and makes the card that brackets
  would, but for her capital after a sentence and her spare full stop.
- A refusal gives the names, `--says` or `--wears` that are at fault.
- A sister whose family of colours is taken gets the right colour, for all 512 ways to choose, on
  two seeds.
- `--says` changes nothing that the seed invents, and `--wears` changes no word.
- Invented memories begin and end as sentences. Their grammar was checked by reading them.
- The round window keeps the agreed sentence's spaces, and its lines break only where they may.
- Each flap is cut outside the rectangle that's meant to be solid paper.
- Each printable ASCII character, in both faces, is measured as wide as it is in Liberation Serif,
  which has the widths of Times, and the SVG names only such fonts. Other characters' widths are
  estimates, and aren't compared with real type.

The scripts in test/ run the built program. The first four below try 72 cards: invented ones, ones
from known words, two with `--says` in each of the six pairings, ten with `--wears`, and the
fullest. They see its SVG through test/picture.py, a small model of what's painted over what, which
takes each line of words as a box. Only test/paper.py and test/widths.py use a browser.

- test/fold.py cuts out each sheet and folds it in all six orders. The cross stays in one piece, the
  words are upright and show whole even if a fold is 0.6 mm out, and each order reads as
  `--show tellings` says. On 34 of the cards, the story arm and every order are also compared with
  what was typed. On ten more, a memory that's kept whole is on the story arm word for word.
- test/look.py looks at each sheet. No word is covered, cut, too small, or too wide or tall for its
  patch, and each has a contrast of at least 4.5 to 1 with its ground. The lines to cut and fold
  along can be seen. The three flaps are crackled, differ in pattern and hue, and have their
  corrections on their own colour. The key on the back shows each of the six orders once. A seed
  picks the same cloths whatever the words are.
- test/preview.py reads each card of `--show folded`. It shows its caption's telling, upright and in
  the sheet's colours.
- test/cloths.py finds each sister's ground, dyes and motif on the sheet and in the preview. They're
  what `--show cloths` says. Taking `--wears` away changes nothing in either SVG but colours.
- test/paper.py prints three sheets to PDF from Chromium, on A4 and on Letter. Each comes out on one
  page, whole and at its true size. It's skipped where there's no Chromium.
- test/widths.py has Chromium set the words of seven cards in the font that it finds for them, with
  every printable ASCII character in both faces. Apart from kerning, no line is squeezed or
  stretched by more than rounding. It's skipped where there's no Chromium, and fails if that has no
  Times or look-alike.
- test/huge.py gives the program arguments of about 120 KB, each of which is refused within 30
  seconds.
- test/readme.py runs the examples on this page that begin with `$`, and compares what they print.

No card has been folded on real paper yet.
