"""Works out what a person would see in an SVG: what lies over what, and in which colours.

It knows just the part of SVG that the program uses. It refuses any other element or attribute,
since one such as `display` could hide something.
"""
import functools
import math
import re
import xml.etree.ElementTree as ElementTree
from collections import namedtuple

Box = namedtuple("Box", "left top right bottom")

# A fill, a stroke or a line of words. It `hides` a box if nothing under it shows there.
Mark = namedtuple("Mark", "element part color hides")

# The box and the size are on the page. `facing` is 1 if upright, -1 if upside down, and else 0.
Word = namedtuple("Word", "element text box size facing")

INHERITED = {"fill", "stroke", "stroke-width", "opacity"}
KNOWN = INHERITED | {
    *"id class href transform clip-path clip-rule viewBox d x y width height rx cx cy r".split(),
    *"stroke-dasharray stroke-linecap stroke-linejoin textLength lengthAdjust".split(),
    *"font-family font-size font-weight font-style".split(),
}
SHAPES = {"rect", "circle", "path"}
GROUPS = {"svg", "g", "use"}
NOT_DRAWN = {"defs", "clipPath", "style", "title"}


def numbers(text):
    return [float(number) for number in re.findall(r"-?[\d.]+", text)]


def lengths(element, names):
    return [float(element.get(name, 0)) for name in names.split()]


def around(points):
    xs, ys = zip(*points)
    return Box(min(xs), min(ys), max(xs), max(ys))


def corners(box):
    return [(x, y) for x in (box.left, box.right) for y in (box.top, box.bottom)]


def grown(box, by):
    return Box(box.left - by, box.top - by, box.right + by, box.bottom + by)


def overlap(a, b):
    return a.left < b.right and b.left < a.right and a.top < b.bottom and b.top < a.bottom


def text_box(text):
    """Keeps to whole numbers, so that words in one row are exactly level after any fold."""
    x, y, width, size = lengths(text, "x y textLength font-size")
    return Box(x, y - round(0.68 * size), x + width, y + round(0.2 * size))


@functools.cache
def matrices(element):
    """The element's own transforms, outermost first."""
    found = []
    for name, inside in re.findall(r"(\w+)\((.*?)\)", element.get("transform", "")):
        match name, numbers(inside):
            case "matrix", [a, b, c, d, e, f]:
                found.append((a, b, c, d, e, f))
            case "translate", [x, y]:
                found.append((1, 0, 0, 1, x, y))
            case "scale", [by]:
                found.append((by, 0, 0, by, 0, 0))
            case "rotate", [degrees]:
                cos, sin = math.cos(math.radians(degrees)), math.sin(math.radians(degrees))
                found.append((cos, sin, -sin, cos, 0, 0))
            case _:
                raise AssertionError(f"unknown transform {name}({inside})")
    if element.tag == "use":
        found.append((1, 0, 0, 1, *lengths(element, "x y")))
    return found


def outward(element, points):
    """Takes points from the element's coordinates to its parent's."""
    for a, b, c, d, e, f in reversed(matrices(element)):
        points = [(a * x + c * y + e, b * x + d * y + f) for x, y in points]
    return points


def inward(element, points):
    for a, b, c, d, e, f in matrices(element):
        scale = a * d - b * c
        points = [(x - e, y - f) for x, y in points]
        points = [((d * x - c * y) / scale, (a * y - b * x) / scale) for x, y in points]
    return points


# Paths are worked out in complex numbers, and each curve becomes this many straight lines.
STEPS = 12
ARITY = {"M": 2, "L": 2, "H": 1, "V": 1, "C": 6, "Q": 4, "T": 2, "A": 7}


def bezier(controls, t):
    while len(controls) > 1:
        controls = [one + (other - one) * t for one, other in zip(controls, controls[1:])]
    return controls[0]


def arc(start, end, radius, is_large, is_clockwise):
    half = (end - start) / 2
    if not half or not radius:
        return [end]
    sine = min(abs(half) / radius, 1)
    angle = 2 * math.pi - 2 * math.asin(sine) if is_large else 2 * math.asin(sine)
    angle *= 1 if is_clockwise else -1
    centre = start + half + half * 1j / math.tan(angle / 2)
    turn = complex(math.cos(angle / STEPS), math.sin(angle / STEPS))
    return [centre + (start - centre) * turn**step for step in range(1, STEPS)] + [end]


@functools.cache
def flattened(path):
    lines, at, control = [], 0j, 0j
    for letter, rest in re.findall(r"([A-Za-z])([^A-Za-z]*)", path):
        command, values = letter.upper(), numbers(rest)
        assert len(values) == (0 if command == "Z" else ARITY[command]), letter + rest
        origin = at if letter.islower() else 0j
        pairs = values[5:] if command == "A" else values
        given = [origin + complex(x, y) for x, y in zip(pairs[::2], pairs[1::2])]
        if command == "M":
            lines.append(given)
        elif command == "Z":
            lines[-1].append(lines[-1][0])
        elif command == "L":
            lines[-1] += given
        elif command == "H":
            lines[-1].append(complex(origin.real + values[0], at.imag))
        elif command == "V":
            lines[-1].append(complex(at.real, origin.imag + values[0]))
        elif command == "A":
            assert values[0] == values[1], "only round arcs are known"
            lines[-1] += arc(at, given[0], values[0], values[3], values[4])
        else:
            controls = [at, 2 * at - control, *given] if command == "T" else [at, *given]
            control = controls[-2]
            lines[-1] += [bezier(controls, step / STEPS) for step in range(1, STEPS + 1)]
        at = lines[-1][-1]
    lines = [[(point.real, point.imag) for point in line] for line in lines]
    return [(around(line), line) for line in lines]


@functools.cache
def outline(shape):
    """The shape's lines, each with the box around it."""
    if shape.tag == "path":
        return flattened(shape.get("d"))
    x, y, width, height, r = lengths(shape, "x y width height rx")
    if shape.tag == "circle":
        cx, cy, r = lengths(shape, "cx cy r")
        x, y, width, height = cx - r, cy - r, 2 * r, 2 * r
    r = min(r, width / 2, height / 2)
    across, down, bend = width - 2 * r, height - 2 * r, f"a{r} {r} 0 0 1"
    return flattened(
        f"M{x + r} {y}h{across}{bend} {r} {r}v{down}{bend} {-r} {r}"
        f"h{-across}{bend} {-r} {-r}v{-down}{bend} {r} {-r}Z"
    )


def crosses(line, box):
    for (x1, y1), (x2, y2) in zip(line, line[1:]):
        if overlap(Box(min(x1, x2), min(y1, y2), max(x1, x2), max(y1, y2)), box):
            sides = {(x2 - x1) * (y - y1) > (y2 - y1) * (x - x1) for x, y in corners(box)}
            if len(sides) == 2:
                return True
    return False


def fills(shape, box, rule="nonzero"):
    """Says whether the inside of the shape takes in "all", "part" or "none" of the box."""
    x, y, winding = (box.left + box.right) / 2, (box.top + box.bottom) / 2, 0
    for bounds, line in outline(shape):
        if overlap(bounds, box):
            if crosses(line + line[:1], box):
                return "part"
            for (x1, y1), (x2, y2) in zip(line, line[1:] + line[:1]):
                if (y1 < y) != (y2 < y) and x1 + (x2 - x1) * (y - y1) / (y2 - y1) < x:
                    winding += 1 if y1 < y2 else -1
    return "all" if (winding % 2 if rule == "evenodd" else winding) else "none"


class Picture:
    def __init__(self, svg):
        self.root = ElementTree.fromstring(svg)
        self.by_id = {}
        for element in self.root.iter():
            element.tag = element.tag.removeprefix("{http://www.w3.org/2000/svg}")
            assert element.tag in SHAPES | GROUPS | NOT_DRAWN | {"text"}, element.tag
            assert KNOWN.issuperset(element.attrib), set(element.attrib) - KNOWN
            if element.tag == "style":
                assert re.fullmatch(r"@page \{[^{}]*\}", element.text), "only @page is known"
            if name := element.get("id"):
                assert name not in self.by_id, f"two things are called {name}"
                self.by_id[name] = element
        left, top, width, height = numbers(self.root.get("viewBox"))
        self.page = Box(left, top, left + width, top + height)

    def children(self, element):
        if element.tag == "use":
            return [self.by_id[element.get("href").removeprefix("#")]]
        return element if element.tag in GROUPS else []

    def words(self, within=None):
        """Every line of words, seen or not, on the page or within one of its top-level groups."""

        @functools.cache
        def under(element):
            found = [each for child in self.children(element) for each in under(child)]
            if element.tag == "text":
                [size], box = lengths(element, "font-size"), text_box(element)
                found = [(element, [(0, 0), (1, 0), (0, 1), (0, size), *corners(box)])]
            return [(text, outward(element, points)) for text, points in found]

        words = []
        for text, [(x, y), right, down, em, *box] in under(self.root if within is None else within):
            facing = sum(way for way in (1, -1) if (right, down) == ((x + way, y), (x, y + way)))
            words.append(Word(text, text.text, around(box), math.dist((x, y), em), facing))
        return words

    def marks(self, box):
        """Yields each mark that shows in the box, from the top one down."""
        style = {"fill": "#000", "stroke": "none", "stroke-width": "1", "opacity": "1"}
        for mark in self.painted(self.root, corners(box), style, is_clipped=False):
            yield mark
            if mark.hides:
                return

    def painted(self, element, points, style, is_clipped):
        points = inward(element, points)
        box = around(points)
        own = {name: element.get(name) for name in INHERITED if name in element.attrib}
        opacity = float(style["opacity"]) * float(own.get("opacity", 1))
        style = style | own | {"opacity": opacity}
        if clip := element.get("clip-path"):
            [shape] = self.by_id[clip.removeprefix("url(#").removesuffix(")")]
            kept = fills(shape, box, shape.get("clip-rule"))
            if kept == "none":
                return
            is_clipped = is_clipped or kept == "part"

        is_solid = opacity == 1 and not is_clipped
        if element.tag == "text" and overlap(text_box(element), box):
            yield Mark(element, "words" if is_solid else "faint words", style["fill"], False)
        if element.tag in SHAPES and opacity > 0:
            width = float(style["stroke-width"])
            near = grown(box, width / 2)
            lines = (line for bounds, line in outline(element) if overlap(bounds, near))
            if style["stroke"] != "none" and width and any(crosses(line, near) for line in lines):
                yield Mark(element, "stroke", style["stroke"], False)
            if style["fill"] != "none" and (filled := fills(element, box)) != "none":
                yield Mark(element, "fill", style["fill"], filled == "all" and is_solid)
        for child in reversed(self.children(element)):
            yield from self.painted(child, points, style, is_clipped)

    def look_at(self, word):
        """Returns the word's colour and those behind it, or none if it's wholly out of sight.

        It fails if the word is partly hidden, or runs into another.
        """
        marks = list(self.marks(word.box))
        if not any(mark.element is word.element for mark in marks):
            return None
        top, *behind = marks
        assert top.element is word.element and top.part == "words", f"{word.text}: under {top}"
        assert behind and behind[-1].hides, f"{word.text}: has no ground"
        assert all(mark.element.tag != "text" for mark in behind), f"{word.text}: is over words"
        return top.color, [mark.color for mark in behind]


def channels(color):
    assert re.fullmatch("#([0-9a-f]{3}){1,2}", color), color
    digits = color[1:] if len(color) == 7 else "".join(2 * digit for digit in color[1:])
    return [byte / 255 for byte in bytes.fromhex(digits)]


def contrast(one, other):
    """WCAG's ratio, from 1 for a colour on itself to 21 for black on white."""

    def light(color):
        linear = [c / 12.92 if c < 0.04045 else ((c + 0.055) / 1.055) ** 2.4 for c in channels(color)]
        return 0.2126 * linear[0] + 0.7152 * linear[1] + 0.0722 * linear[2] + 0.05

    return max(light(one) / light(other), light(other) / light(one))
