# Reviews

## 2027-01-07, at 1de8be6

Two bugs, neither in `--wears` or `--show cloths`.

### Bugs

1. **A correction of a known thing can break a proper sentence, with no warning.**

       tmp/main Ama Efua Abena --seed 5 -m "We met Billy the goat." --show tellings

   Every telling should be a proper sentence, as it would be if the memory were kept whole. SPEC.md
   says "All six tellings read as proper sentences", and rule 5 in NOTES.md has the program answer
   for what it adds. It exits with 0, and three of the six tellings begin "We met Billy two goats."
   The sheet has those words too. README.md warns that the program doesn't parse English, but these
   are ordinary memories:

   | Memory | As a sister tells it |
   |-|-|
   | We said goodbye to Gertie the goat on Sunday. | We said goodbye to Gertie two goats on Sunday. |
   | We drove Bessie the car to Accra. | We drove Bessie a borrowed hearse to Accra. |
   | We had never seen so big a crab. | We had never seen so big six crabs. |
   | We caught too big a crab to carry. | We caught too big six crabs to carry. |
   | We paid £5 a crab. | We paid £5 six crabs. |

2. **A short `--agreed` is refused for a limit that it's well within.**

       tmp/main --seed 5 -a "We all loved Weston-super-Mare."

   That's 31 characters, and NOTES.md allows "about 60 of `--agreed`". It should make the card, or
   else give a reason that's true and that the user can act on. It exits with 2 and says "--agreed is
   too long for its small window, which holds about 60 letters". So does "We saw
   Newcastle-under-Lyme.", with 28. "We all loved Weston super Mare." is accepted, and so is "The
   water was so warm that nobody wanted to come home again.", with 60.

### For the owner to decide

README.md or NOTES.md allows each of these. I tried them, and they could hurt a user.

- Two sisters can't wear blue and green. `--wears "Abena: green" --wears "Ama: blue"` is refused,
  though the ticket doesn't list that refusal. It's the open question in NOTES.md.
- One sister's choice can change another's colour without a word. With `Ama Efua Abena --seed 5`,
  `--wears "Abena: red"` moves Ama, who may have approved the preview, from pink to teal.
- `'` isn't `’`, so two sisters can "disagree" in the same words. With `-m "We met Papa's goat."`,
  `--says "Ama: Papa's goat|Papa’s goat"` makes a card whose six holidays read aloud as four.
- Speech without one of the listed quotation marks is misquoted. "Papa said, follow the bus." becomes
  "Papa said, follow a yam lorry.", and words inside `‹ ›` are changed too.
- A correction ignores later mentions of its thing: "We met two goats on the hill. That goat bit
  Papa."
- Arabic digits are accepted, but can change places. In Chromium, the card for a memory that counts
  one, two, three in them, with spaces between, shows three, two, one from left to right.

### What I tried, and found nothing in

- All 512 ways to choose colours, in every order of the options, on four seeds, including the
  smallest and the largest. Also odd names, colours and spaces in `--wears`, and repeats.
- 12,000 random command lines, with brackets, `--says`, punctuation, accents and emoji. None
  panicked. On the 6,717 that made a card, each sister's words were in `--show sisters`, the sheet was
  well-formed XML, and adding a `--wears` changed only its colours.
- Two sheets and a preview in Chromium, with `--wears`, `--says`, Hebrew names, and Russian and
  Vietnamese words. There was no font for the Indian and East Asian scripts, so those went unseen.
- Arguments of 120 KB, each answered in under a second. Invalid UTF-8 and direction marks.
- Saving through a link, to a folder and to a missing one, printing to a full disk, and a refusal
  when `-o` names a file that exists, which is left alone.
