#!/usr/bin/env python3
"""Cuts out and folds the SVG that the built program prints, as a person would, and reads it.

It knows only what's on the page: the outline, the folds, the windows and the words.
"""
import itertools
import re
from collections import namedtuple

import cards
from picture import Box, Picture, fills, grown, numbers, overlap

# A fold may be this far out, in tenths of a millimetre, without hiding a letter.
SLACK = 6

Words = namedtuple("Words", "text box is_upright")
Layer = namedtuple("Layer", "words windows")


def points(path):
    values = numbers(path.get("d"))
    return list(zip(values[::2], values[1::2]))


def mapped(box, move):
    (x1, y1), (x2, y2) = move(box.left, box.top), move(box.right, box.bottom)
    return Box(min(x1, x2), min(y1, y2), max(x1, x2), max(y1, y2))


def window_holds(window, x, y):
    box, radius = window
    across = max(box.left + radius - x, x - box.right + radius, 0)
    down = max(box.top + radius - y, y - box.bottom + radius, 0)
    return across**2 + down**2 <= radius**2


def shows_whole(window, box):
    return all(
        window_holds(window, x + dx, y + dy)
        for x in (box.left, box.right)
        for y in (box.top, box.bottom)
        for dx, dy in ((SLACK, 0), (-SLACK, 0), (0, SLACK), (0, -SLACK))
    )


def window_rects(element):
    return element.findall(".//{*}g[@class='window']/{*}rect")


def rect_box(rect):
    x, y, width, height = (float(rect.get(name)) for name in ("x", "y", "width", "height"))
    return Box(x, y, x + width, y + height)


def printing(arm):
    a, b, c, d, e, f = numbers(arm.get("transform"))
    return lambda x, y: (a * x + c * y + e, b * x + d * y + f)


def fold(sheet, group, middle):
    """Folds an arm behind the middle panel, and turns the card over like a page."""

    def seen(x, y):
        x = 2 * min(max(x, middle.left), middle.right) - x
        y = 2 * min(max(y, middle.top), middle.bottom) - y
        return middle.right - x, y - middle.top

    words = []
    for word in sheet.words(group):
        box = word.box
        assert fills(sheet.root.find("path[@class='outline']"), grown(box, SLACK)) == "all", word
        first, last = seen(box.left, box.top), seen(box.right, box.bottom)
        is_upright = all((end - start) * word.facing > 0 for start, end in zip(first, last))
        words.append(Words(word.text, mapped(box, seen), is_upright))
    [arm] = group
    windows = [
        (mapped(mapped(rect_box(rect), printing(arm)), seen), float(rect.get("rx")))
        for rect in window_rects(arm)
    ]
    return Layer(words, windows)


def read(layers):
    """Reads a stack from above. Returns the telling, and the part that the bottom layer gave."""
    visible = []
    for depth, layer in enumerate(layers):
        for words in layer.words:
            assert words.is_upright, words
            over = [above.windows for above in layers[depth + 1 :]]
            if all(any(overlap(box, words.box) for box, _ in windows) for windows in over):
                assert all(any(shows_whole(w, words.box) for w in windows) for windows in over), words
                visible.append((depth, words))
    for (_, one), (_, other) in itertools.combinations(visible, 2):
        assert not overlap(one.box, other.box), (one, other)
    for words in layers[-1].words:
        assert not any(overlap(box, words.box) for box, _ in layers[-1].windows), words
    visible.sort(key=lambda item: (item[0] == 0, item[1].box.top, item[1].box.left))
    return (
        cards.read_out(words.text for _, words in visible),
        cards.read_out(words.text for depth, words in visible if depth == 0),
    )


def count_pieces(cells):
    pieces = 0
    while cells:
        pieces += 1
        edge = [cells.pop()]
        while edge:
            x, y = edge.pop()
            near = {(x + 1, y), (x - 1, y), (x, y + 1), (x, y - 1)} & cells
            cells -= near
            edge += near
    return pieces


def check_cuts(page, arms):
    """On a grid of millimetres, the paper is one piece, and each window is a hole by itself."""
    outline = points(page.find("{*}path[@class='outline']"))
    edges = list(zip(outline, outline[1:] + outline[:1]))
    windows = [
        (mapped(rect_box(rect), printing(arm)), float(rect.get("rx")))
        for arm in arms
        for rect in window_rects(arm)
    ]
    paper, gaps = set(), set()
    for row in range(210):
        y = row * 10 + 0.5
        crossings = [
            x1 + (x2 - x1) * (y - y1) / (y2 - y1)
            for (x1, y1), (x2, y2) in edges
            if (y1 < y) != (y2 < y)
        ]
        near = [window for window in windows if window[0].top <= y <= window[0].bottom]
        for column in range(279):
            x = column * 10 + 0.5
            is_inside = sum(crossing < x for crossing in crossings) % 2 == 1
            is_paper = is_inside and not any(window_holds(window, x, y) for window in near)
            (paper if is_paper else gaps).add((column, row))
    assert count_pieces(paper) == 1
    assert len(windows) == 6 and count_pieces(gaps) == 7


def name_on(flap):
    texts = [words.text for words in sorted(flap.words, key=lambda words: words.box.top)]
    assert texts[-1] == "gets the last word:", texts
    return texts[-2]


def check(*arguments):
    """Returns what the story arm says, what the card says in each order, and each flap's words."""
    sheet = Picture(cards.run(*arguments))
    page = sheet.root
    ends = [end for line in page.findall("{*}path[@class='fold']") for end in points(line)]
    middle = Box(*min(ends), *max(ends))
    arms = [group for group in page.findall("{*}g") if group.get("id", "").startswith("arm-")]
    check_cuts(page, [arm for [arm] in arms])

    layers = [fold(sheet, arm, middle) for arm in arms]
    [story] = [layer for layer in layers if not layer.windows]
    flaps = [layer for layer in layers if layer.windows]
    told, holidays = {}, set()
    for order in itertools.permutations(flaps):
        telling, agreed = read([story, *order])
        ending = f" {name_on(order[-1])} gets the last word: {agreed}"
        assert telling.endswith(ending), telling
        holidays.add(telling.removesuffix(ending))
        told[", then ".join(map(name_on, order))] = telling
    assert len(holidays) == 6, holidays
    assert told == cards.tellings(*arguments), told

    # The sun is beside its lead-in, so its first line may be the higher of the two.
    first, certain = read([story])[0].split(" And this much is certain:")
    assert (first + certain).endswith(" " + agreed), (first, certain)
    own = {name_on(flap): [words.text for words in flap.words] for flap in flaps}
    return (first + certain).removesuffix(" " + agreed), told, own


def holiday(card, order):
    """What README.md says that the memories read, with these sisters folded over the story."""
    sentences = []
    for (before, versions, after), pair in zip(card.memories, card.pairs):
        version = versions[0]
        for name in order:
            if name == card.names[pair[0]]:
                version = versions[-2]
            if name == card.names[pair[1]]:
                version = versions[-1]
        sentences.append(before + version + after)
    return " ".join(sentences)


folded = cards.try_all(check)

# The story arm has the story's versions, and each order has those of the sisters who lie higher.
# What a sister says is printed on her own flap.
for card in cards.TYPED + cards.SAID:
    story, told, own = folded[card.arguments]
    for name, version in card.said:
        assert version in (text.rstrip("!") for text in own[name]), (name, version, own)
    assert story == holiday(card, []), story
    for order in itertools.permutations(card.names):
        expected = f"{holiday(card, order)} {order[-1]} gets the last word: {card.agreed}"
        assert told[", then ".join(order)] == expected, (told, expected)

# In any place, a memory with no brackets is on the card word for word, if it has no known thing or
# has a quotation mark.
EVERYDAY = [
    "It rained all week.",
    "On Sunday we ate kelewele at midnight.",
    'Dad asked, "Are we lost?"',
    "Mum said “never again.”",
    "A goat ate my sandal. Papa chased it.",
    "The drive took all day…",
    "We stayed at a B&B (it was <awful>!)",
    'Dad asked, "Did you bring the map?"',
    "Mum shouted, 'Get off the beach!'",
    "We sang “Jolene” on the bus.",
]
for seed in range(len(EVERYDAY)):
    memories = (EVERYDAY * 2)[seed : seed + 3]
    story, told, _ = check("-s", str(seed), *(f"--memory={memory}" for memory in memories))
    for reading in [story, *told.values()]:
        assert re.match(" .*".join(map(re.escape, memories)) + " ", reading), reading
