"""What the scripts share for reading and measuring a saved picture."""
import math
import xml.etree.ElementTree as xml
from collections import defaultdict

SVG = "{http://www.w3.org/2000/svg}"


def plot(text):
    """Returns each layer's strokes, having checked that one black pen can draw them."""
    root = xml.fromstring(text)
    assert (root.get("fill"), root.get("stroke")) == ("none", "black")
    assert (root.get("width"), root.get("height")) == ("420mm", "297mm")
    assert (root.get("viewBox"), root.get("stroke-width")) == ("0 0 420 297", "0.25")
    layers, ink = {}, 0
    for group in root:
        assert group.tag == SVG + "g" and group.keys() == ["id"]
        assert group.get("id") not in layers
        strokes = layers[group.get("id")] = []
        for line in group:
            assert line.tag == SVG + "polyline" and line.keys() == ["points"]
            points = [tuple(map(float, pair.split(","))) for pair in line.get("points").split()]
            assert len(points) >= 2 and all(12 <= x <= 408 and 12 <= y <= 285 for x, y in points)
            ink += sum(map(math.dist, points, points[1:])) * float(root.get("stroke-width"))
            strokes.append(points)
    assert ink < 0.1 * 420 * 297, "the paper should stay nine tenths white"
    return layers


def melodies_of(layers):
    """Each melody's skyline, from the nearest. It's the first stroke of its group."""
    return [strokes[0] for name, strokes in layers.items() if name.startswith("melody")]


def slopes_of(layers):
    return [stroke for name in layers if name.startswith("slope") for stroke in layers[name]]


def pole_of(layers, string):
    """The foot and the tip of the one pole that a string's knot is on."""
    knot = string[-1]
    [(foot, tip)] = [(a, b) for a, b in layers["poles"] if a[0] == knot[0] and b < knot < a]
    return foot, tip


def dots(line, step):
    """Points along a line, as complex numbers."""
    for a, b in zip(line, line[1:]):
        count = math.ceil(math.dist(a, b) / step) or 1
        yield from (complex(*a) + (complex(*b) - complex(*a)) * i / count for i in range(count + 1))


def gap(point, a, b):
    along = ((point - a) / (b - a)).real if a != b else 0
    return abs(point - a - (b - a) * min(max(along, 0), 1))


def near(lines, reach):
    """Returns a function that gives the numbers of the lines within reach of a point."""
    squares = defaultdict(list)
    for number, line in enumerate(lines):
        for a, b in zip(line, line[1:]):
            columns, rows = (
                range(int(min(ends) - reach), int(max(ends) + reach) + 1) for ends in zip(a, b)
            )
            for square in ((x, y) for x in columns for y in rows):
                squares[square].append((number, complex(*a), complex(*b)))
    return lambda p: {n for n, a, b in squares[int(p.real), int(p.imag)] if gap(p, a, b) < reach}
