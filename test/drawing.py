"""Works out where each part of an SVG lands. It knows only as much of SVG as the packet uses."""
import cmath
import math
import re
from dataclasses import dataclass

NUMBER = r"-?\d*\.?\d+"
PATH_ARGUMENTS = {"m": 2, "l": 2, "t": 2, "h": 1, "v": 1, "q": 4, "c": 6, "a": 7}


@dataclass
class Shape:
    """An element, with a box around it and its origin in the picture's own units."""
    element: object
    parts: list
    x: float
    y: float
    left: float
    top: float
    right: float
    bottom: float

    def all(self):
        """This shape and those inside it, in the order that they're painted."""
        return [self] + [shape for part in self.parts for shape in part.all()]

    def having(self, attribute, value):
        return [shape for shape in self.all() if shape.element.get(attribute) == value]

    def holds(self, other):
        return (self.left <= other.left and other.right <= self.right
                and self.top <= other.top and other.bottom <= self.bottom)

    def overlaps(self, other):
        return (self.left < other.right and other.left < self.right
                and self.top < other.bottom and other.top < self.bottom)


def tag(element):
    return element.tag.rpartition("}")[2]


def numbers(text):
    return [float(number) for number in re.findall(NUMBER, text)]


def path_points(path):
    """A path's ends and control points, which a curve stays among. An arc counts as its end."""
    points, pen = [], 0j
    for command, text in re.findall(r"([a-yA-Y])([^a-zA-Z]*)", path):
        size, values = PATH_ARGUMENTS[command.lower()], numbers(text)
        for at in range(0, len(values), size):
            step, origin = values[at:at + size], pen if command.islower() else 0j
            if command in "hH":
                step = [step[0], (pen - origin).imag]
            elif command in "vV":
                step = [(pen - origin).real, step[0]]
            elif command in "aA":
                step = step[-2:]
            points += [origin + complex(x, y) for x, y in zip(step[::2], step[1::2])]
            pen = points[-1]
    return points


def outline(element, font_size):
    def get(name):
        return float(element.get(name, 0))

    def corners(left, top, width, height):
        return [complex(x, y) for x in (left, left + width) for y in (top, top + height)]

    match tag(element):
        case "path":
            return path_points(element.get("d"))
        case "rect":
            return corners(get("x"), get("y"), get("width"), get("height"))
        case "circle" | "ellipse":
            rx, ry = get("r") + get("rx"), get("r") + get("ry")
            return corners(get("cx") - rx, get("cy") - ry, 2 * rx, 2 * ry)
        case "text":  # Fonts differ, so its size is an estimate.
            width = 0.6 * font_size * len(element.text)
            left = get("x") - (0 if element.get("text-anchor") == "start" else width / 2)
            return corners(left, get("y") - 0.8 * font_size, width, font_size)
    return []


def transformed(point, element):
    if tag(element) == "use":
        point += complex(float(element.get("x", 0)), float(element.get("y", 0)))
    for name, text in reversed(re.findall(r"(\w+)\(([^)]*)\)", element.get("transform", ""))):
        values = numbers(text)
        point = {
            "translate": point + complex(*values),
            "scale": complex(point.real * values[0], point.imag * values[-1]),
            "rotate": point * cmath.exp(1j * math.radians(values[0])),
        }[name]
    return point


def measure(svg):
    ids = {"#" + element.get("id", ""): element for element in svg.iter()}

    def shape_of(element, outer, font_size):
        def place(point):
            return outer(transformed(point, element))

        if tag(element) == "defs":
            return None
        font_size = float(element.get("font-size", font_size))
        children = [ids[element.get("href")]] if tag(element) == "use" else element
        parts = [part for child in children if (part := shape_of(child, place, font_size))]
        points = [place(point) for point in outline(element, font_size)]
        for part in parts:
            points += [complex(part.left, part.top), complex(part.right, part.bottom)]
        if not points:
            return None
        xs, ys = [point.real for point in points], [point.imag for point in points]
        return Shape(element, parts, place(0j).real, place(0j).imag, min(xs), min(ys), max(xs), max(ys))

    # Only the seeds have no font-size attribute. A style sheet gives them theirs.
    return shape_of(svg, lambda point: point, 25)
