"""The cards that the scripts try, and how to have the built program make one."""
import os
import random
import subprocess
from collections import namedtuple


def run(*arguments):
    return subprocess.run(
        [os.environ["PROGRAM"], *arguments], check=True, capture_output=True, encoding="utf-8"
    ).stdout


def tellings(*arguments):
    """Maps each heading that `--show tellings` prints to the telling under it."""
    lines = run(*arguments, "--show", "tellings").splitlines()
    return {heading: telling.strip() for heading, telling in zip(lines[::3], lines[1::3])}


INVENTED = [("--seed", str(seed)) for seed in range(25)]

ODD_LETTERS = (
    *("-s", "1", "Zoë & <Co>", "Ɛfua", "美咲"),
    *("-m", "[Dad|Mum|Nana]’s hat blew off.", "-m", "We met a goat.", "-m", 'It said "baa"!'),
    *("-a", "Yes!"),
)

# Five rows, which is as many as the card holds.
FULLEST = (
    *("-s", "2", "Oluwafunmilayo Adébáyọ̀-Williams"),
    "-m",
    "Long before it was light, and with all of our bags, we took [the ferry|a fishing boat]"
    " out to the far island.",
    "-m",
    "Halfway up the very steep hill [a goat|two goats|a donkey] ate most of the only map"
    " that we had with us.",
    "-m",
    "So we sat down in a row on the harbour wall and sang [hymns|rude songs] until Papa came"
    " to look for us.",
    *("-a", "We all remember how very warm the water was on that last night."),
)

# Each name only just fits its flap, and the seed is the longest that there is.
LONG_NAMES = (
    *("-s", str(2**64 - 1), "Oluwafunmilayo Adébáyọ̀-Williams-Owusu"),
    *("María de los Ángeles Fernández de la Vega", "Alexandra Wilhelmina Featherstonehaugh"),
)

# A card whose every word is known. Each memory is (before, versions, after).
Typed = namedtuple("Typed", "arguments names memories agreed")

WORDS = "I Wonderful Jam A Wobbly MULE R&R 3rd Élise’s <Pier> 海 (Again)".split()


def typed_card(seed):
    """The higher the seed, the longer its words may run."""
    draw = random.Random(seed)

    def phrase(least, most):
        return " ".join(draw.choices(WORDS, k=draw.randint(least, most)))

    names = draw.sample(["Jo", "Ama", "Efua", "Mary-Wilhelmina", "Maria Fernandez"], 3)
    memories = [
        (
            f"{phrase(0, seed // 3)} ".lstrip(),
            [f"{word} {phrase(0, 1)}".strip() for word in draw.sample(WORDS, draw.randint(2, 3))],
            f" {phrase(0, seed // 3)}".rstrip() + draw.choice(".!?…"),
        )
        for _ in range(3)
    ]
    agreed = phrase(1, 1 + seed // 3) + "."
    options = [f"--memory={before}[{'|'.join(each)}]{after}" for before, each, after in memories]
    return Typed(("-s", str(seed), *names, *options, "-a", agreed), names, memories, agreed)


TYPED = [typed_card(seed) for seed in range(20)]

ALL = [*INVENTED, ODD_LETTERS, FULLEST, LONG_NAMES, *(card.arguments for card in TYPED)]


def try_all(check):
    for arguments in ALL:
        try:
            check(*arguments)
        except AssertionError as failure:
            raise AssertionError(f"on the card {arguments}: {failure}") from failure
