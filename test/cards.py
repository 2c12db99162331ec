"""The cards that the scripts try, and how to have the built program make one."""
import itertools
import os
import random
import subprocess
from collections import namedtuple


def run(*arguments):
    return subprocess.run(
        [os.environ["PROGRAM"], *arguments], check=True, capture_output=True, encoding="utf-8"
    ).stdout


def tellings(*arguments):
    """Maps each heading that `--show tellings` prints to the telling under it."""
    lines = run(*arguments, "--show", "tellings").splitlines()
    return {heading: telling.strip() for heading, telling in zip(lines[::3], lines[1::3])}


def read_out(lines):
    """Joins a card's lines. After a hyphen that ends a line, the word goes on with no space."""
    return "".join(line if line.endswith("-") else line + " " for line in lines).removesuffix(" ")


INVENTED = [("--seed", str(seed)) for seed in range(25)]

ODD_LETTERS = (
    *("-s", "1", "Zoë & <Co>", "Ɛfua", "美咲"),
    *("-m", "[Dad|Mum|Nana]’s hat blew off.", "-m", "We met a goat.", "-m", 'It said "baa"!'),
    *("-a", "Yes!"),
)

# Five rows, which is as many as the card holds.
FULLEST = (
    *("-s", "2", "Oluwafunmilayo Adébáyọ̀-Williams"),
    "-m",
    "Long before it was light, and with all of our bags, we took [the ferry|a fishing boat]"
    " out to the far island.",
    "-m",
    "Halfway up the very steep hill [a goat|two goats|a donkey] ate most of the only map"
    " that we had with us.",
    "-m",
    "So we sat down in a row on the harbour wall and sang [hymns|rude songs] until Papa came"
    " to look for us.",
    *("-a", "We all remember how very warm the water was on that last night."),
)

# Each name only just fits its flap, and the seed is the longest that there is.
LONG_NAMES = (
    *("-s", str(2**64 - 1), "Oluwafunmilayo Adébáyọ̀-Williams-Owusu"),
    *("María de los Ángeles Fernández de la Vega", "Alexandra Wilhelmina Featherstonehaugh"),
)

PAIRS = [(0, 1), (1, 2), (0, 2)]

# A card whose every word is known. Each memory is (before, versions, after), and has its pair of
# sisters. `said` has each --says as (name, version).
Typed = namedtuple("Typed", "arguments names memories agreed pairs said", defaults=(PAIRS, []))

WORDS = "I Wonderful Jam A Wobbly MULE R&R 3rd Élise’s <Pier> 海 (Again)".split()


def typed_card(seed):
    """The higher the seed, the longer its words may run."""
    draw = random.Random(seed)

    def phrase(least, most):
        return " ".join(draw.choices(WORDS, k=draw.randint(least, most)))

    names = draw.sample(["Jo", "Ama", "Efua", "Mary-Wilhelmina", "Maria Fernandez"], 3)
    memories = [
        (
            f"{phrase(0, seed // 3)} ".lstrip(),
            [f"{word} {phrase(0, 1)}".strip() for word in draw.sample(WORDS, draw.randint(2, 3))],
            f" {phrase(0, seed // 3)}".rstrip() + draw.choice(".!?…"),
        )
        for _ in range(3)
    ]
    agreed = phrase(1, 1 + seed // 3) + "."
    options = [f"--memory={before}[{'|'.join(each)}]{after}" for before, each, after in memories]
    return Typed(("-s", str(seed), *names, *options, "-a", agreed), names, memories, agreed)


def agreeing(card, agreed):
    return card._replace(arguments=(*card.arguments[:-1], agreed), agreed=agreed)


# These fit the round window only if their lines break after a hyphen.
HYPHENATED = ["We all loved Weston-super-Mare.", "It was -5 in Newcastle-under-Lyme."]

TYPED = [typed_card(seed) for seed in range(20)]
TYPED += [agreeing(card, agreed) for card, agreed in zip(TYPED, HYPHENATED)]


def said_card(seed, pairs, is_all_said):
    """A card whose --says leave just these pairs.

    Either all six versions are said, or else one sister corrects the second memory alone, and the
    third has brackets.
    """
    names = ["Ama", "Mary Jane", "Efua"]
    longer = " and all of our bags" * (seed % 3)
    memories = [
        ("We took ", ["the ferry", "a canoe", "a raft"], f"{longer} to Gozo."),
        (f"Papa lost{longer} ", ["his hat", "his teeth", "his temper"], "!"),
        ("", ["Rain", "Snow", "A coconut"], " fell all week."),
    ]
    speakers = list(pairs)
    if not is_all_said:
        speakers[1:] = [set(pairs[1]) & set(pairs[0]), []]
    options, said = [], []
    for (before, versions, after), pair, speaking in zip(memories, pairs, speakers):
        detail = versions[0] if speaking else f"[{'|'.join(versions)}]"
        options.append(f"--memory={before}{detail}{after}")
        for at, sister in enumerate(pair, start=1):
            if sister in speaking:
                options.append(f"--says={names[sister]}: {versions[0]}|{versions[at]}")
                said.append((names[sister], versions[at]))
            elif speaking:
                versions[at] = versions[0]
    agreed = "The water was warm."
    arguments = ("-s", str(seed), *names, *options, "-a", agreed)
    return Typed(arguments, names, memories, agreed, pairs, said)


SAID = [
    said_card(seed, *choice)
    for seed, choice in enumerate(itertools.product(itertools.permutations(PAIRS), (True, False)))
]

# Abena tries every colour, which takes Ama's family twice and Efua's twice. Then others choose too.
WORN = [
    ("-s", seed, "Ama", "Efua", "Abena", *(f"--wears={choice}" for choice in choices))
    for seed, *choices in [
        *(("5", f"Abena: {color}") for color in "red pink yellow orange blue teal green".split()),
        ("4", "Abena: pink", "Efua: orange"),
        ("4", "Abena: red", "Ama: blue", "Efua: orange"),
    ]
] + [(*SAID[-1].arguments, "--wears=Mary Jane: green")]

ALL = [*INVENTED, ODD_LETTERS, FULLEST, LONG_NAMES, *WORN]
ALL += [card.arguments for card in TYPED + SAID]


def try_all(check):
    """Checks every card, and maps its arguments to what the check returned."""
    results = {}
    for arguments in ALL:
        try:
            results[arguments] = check(*arguments)
        except AssertionError as failure:
            raise AssertionError(f"on the card {arguments}: {failure}") from failure
    return results
