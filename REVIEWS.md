# Reviews

## 2027-01-07, at 1de8be6

Two bugs, neither in `--wears` or `--show cloths`.

### Bugs

1. **A correction of a known thing can break a proper sentence, with no warning.**

       tmp/main Ama Efua Abena --seed 5 -m "We met Billy the goat." --show tellings

   Every telling should be a proper sentence, as it would be if the memory were kept whole. SPEC.md
   says "All six tellings read as proper sentences", and rule 5 in NOTES.md has the program answer
   for what it adds. It exits with 0, and three of the six tellings begin "We met Billy two goats."
   The sheet has those words too. README.md warns that the program doesn't parse English, but these
   are ordinary memories:

   | Memory | As a sister tells it |
   |-|-|
   | We said goodbye to Gertie the goat on Sunday. | We said goodbye to Gertie two goats on Sunday. |
   | We drove Bessie the car to Accra. | We drove Bessie a borrowed hearse to Accra. |
   | We had never seen so big a crab. | We had never seen so big six crabs. |
   | We caught too big a crab to carry. | We caught too big six crabs to carry. |
   | We paid £5 a crab. | We paid £5 six crabs. |

2. **A short `--agreed` is refused for a limit that it's well within.**

       tmp/main --seed 5 -a "We all loved Weston-super-Mare."

   That's 31 characters, and NOTES.md allows "about 60 of `--agreed`". It should make the card, or
   else give a reason that's true and that the user can act on. It exits with 2 and says "--agreed is
   too long for its small window, which holds about 60 letters". So does "We saw
   Newcastle-under-Lyme.", with 28. "We all loved Weston super Mare." is accepted, and so is "The
   water was so warm that nobody wanted to come home again.", with 60.

### For the owner to decide

README.md or NOTES.md allows each of these. I tried them, and they could hurt a user.

- Two sisters can't wear blue and green. `--wears "Abena: green" --wears "Ama: blue"` is refused,
  though the ticket doesn't list that refusal. It's the open question in NOTES.md.
- One sister's choice can change another's colour without a word. With `Ama Efua Abena --seed 5`,
  `--wears "Abena: red"` moves Ama, who may have approved the preview, from pink to teal.
- `'` isn't `’`, so two sisters can "disagree" in the same words. With `-m "We met Papa's goat."`,
  `--says "Ama: Papa's goat|Papa’s goat"` makes a card whose six holidays read aloud as four.
- Speech without one of the listed quotation marks is misquoted. "Papa said, follow the bus." becomes
  "Papa said, follow a yam lorry.", and words inside `‹ ›` are changed too.
- A correction ignores later mentions of its thing: "We met two goats on the hill. That goat bit
  Papa."
- Arabic digits are accepted, but can change places. In Chromium, the card for a memory that counts
  one, two, three in them, with spaces between, shows three, two, one from left to right.

### What I tried, and found nothing in

- All 512 ways to choose colours, in every order of the options, on four seeds, including the
  smallest and the largest. Also odd names, colours and spaces in `--wears`, and repeats.
- 12,000 random command lines, with brackets, `--says`, punctuation, accents and emoji. None
  panicked. On the 6,717 that made a card, each sister's words were in `--show sisters`, the sheet was
  well-formed XML, and adding a `--wears` changed only its colours.
- Two sheets and a preview in Chromium, with `--wears`, `--says`, Hebrew names, and Russian and
  Vietnamese words. There was no font for the Indian and East Asian scripts, so those went unseen.
- Arguments of 120 KB, each answered in under a second. Invalid UTF-8 and direction marks.
- Saving through a link, to a folder and to a missing one, printing to a full disk, and a refusal
  when `-o` names a file that exists, which is left alone.

## 2027-01-07, second review, at 54cb0dc

Two more bugs, both minor. The code hasn't changed, so the two above are still open.

### Bugs

1. **A space just inside a bracket is lost if the next word begins with a mark.**

       tmp/main Ama Efua Abena --seed 5 -m "We danced[ ’til dawn| all night]." --show tellings

   Three tellings should begin "We danced ’til dawn.", as they do with the space outside the bracket.
   NOTES.md says that such a space "is kept if it parts two words". It exits with 0, and they begin
   "We danced’til dawn." These run together too:

   | Memory | As a sister tells it |
   |-|-|
   | `We [saw \|loved ]'Jaws'.` | We saw'Jaws'. |
   | `We [read \|lost ]"1984".` | We read"1984". With `"Emma"`, the space is kept. |
   | `[It was \|It felt like ]-5 outside.` | It was-5 outside. |

2. **A capital with two accents runs off its patch, and a window hides part of the upper one.**

       tmp/main Ama Efua Abena --seed 5 -m "We flew to [Huế|Ấn Độ|Ả Rập]." --show folded -o preview.svg

   "Ấn Độ" should show whole. README.md accepts other left-to-right languages, and rule 5 in NOTES.md
   says that no word runs off its patch. In Chromium, with Abena on top and Ama under her, the edge
   of the window cuts off the top of the tone mark on Ấ, by about 0.5 mm. The one on Ổ is cut too. For
   a sister named Ẩn, the mark crosses the border of her tag and ends on the cloth. Here those
   letters come from a fallback font, so the amount may differ elsewhere. É, Å and Î show whole.

### For the owner to decide

README.md or NOTES.md allows each of these, or says nothing. I tried them, and they could hurt a user.

- The added sentence takes no notice of the memory. `-m "Grandma died that summer."` is followed by
  "We smiled." on the story arm, and by "We cheered." in three tellings.
- `--says` ignores case in the words that it finds, but gives a capital only at the start of a memory.
  `-m "We swam. The goat bit Papa." --says "Ama: the goat|a dog"` is told as "We swam. a dog bit
  Papa." Without "We swam.", the same `--says` gives "A dog bit Papa."
- A second `--agreed` replaces the first without a word, though a fourth memory is refused. And
  `-m "We swam." "We ran."` makes a sister called "We ran."
- Whether a long memory fits can depend on what's invented beside it. One of 256 characters was
  refused on 96 of 200 seeds, so without `--seed` the same command works about half the time. The
  refusal says only that "the memories are too long", and not that another seed would do.

### What I tried, and found nothing in

- The ticket's "byte for byte as before": 3,000 random command lines without `--wears`, in the four
  older views, against a build of 023483b. Output, errors and exit codes all matched, and 1,673 of
  them made a card. The 30 given cases pass too.
- 3,000 invented cards, of which none was refused. 4,000 with random words, where the shortest that
  was refused had 274 characters. Long names and `--agreed` sentences in ordinary words.
- In Chromium: five full rows, windows of one character, the longest `--agreed`, Twi, Yoruba, Turkish
  and Greek letters, emoji, and Arabic and Hebrew names together. Also markup in a name.
- Saving when the write is cut short, which leaves the old file whole, and from 20 runs at once to
  one file. Also to a named pipe, to /dev/stdout, and over a private file, which stays private.
