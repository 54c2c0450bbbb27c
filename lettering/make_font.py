"""Turns the chalk strokes in strokes.txt into site/chalk.ttf. Run it after changing a stroke.

Each line of strokes.txt has a character and an SVG path. Capitals run from y = 0 down to y = 14.
"""
import math
from pathlib import Path
from struct import pack, unpack

HERE = Path(__file__).parent
EM, ASCENT, DESCENT = 1000, 900, -300
SCALE, BASELINE, RADIUS, MARGIN, SPACE = 50, 14, 41, 82, 300
BOUNDS = (-100, DESCENT, 1000, ASCENT)


def point_on(curve, t):
    while len(curve) > 1:
        curve = [a + (b - a) * t for a, b in zip(curve, curve[1:])]
    return curve[0]


def curves(path):
    """Yields each segment's control points, as complex numbers."""
    for letter in "MLQC":
        path = path.replace(letter, f"|{letter} ")
    for command, *numbers in (part.split() for part in path.split("|")[1:]):
        points = [complex(float(x), float(y)) for x, y in zip(numbers[::2], numbers[1::2])]
        if command != "M":
            yield [pen] + points
        pen = points[-1]


def by_hand(point, seed):
    """Converts to the font's units, with a slant and a slight wobble."""
    x, y = point.real, BASELINE - point.imag
    x, y = x + 0.05 * y + 0.13 * math.sin(y / 2 + seed), y + 0.2 * math.sin(x / 3 + 2 * seed)
    return complex(MARGIN + x * SCALE, y * SCALE)


def outline(curve, seed):
    """Goes clockwise round one stroke, which has round ends."""
    steps = 4 * (len(curve) - 1)
    spine = [by_hand(point_on(curve, i / steps), seed) for i in range(steps + 1)]
    points = []
    for side in (spine, spine[::-1]):
        for i, point in enumerate(side):
            ahead = side[min(i + 1, steps)] - side[max(i - 1, 0)]
            left = 1j * ahead / abs(ahead) * RADIUS
            points.append(point + left)
        points += [point + left * (-1j) ** (turn / 2) for turn in (1, 2, 3)]
    return [(round(point.real), round(point.imag)) for point in points]


def padded(data):
    return data + bytes(-len(data) % 4)


def glyph(character, path):
    """Returns a glyph's data, its width and its left edge."""
    contours = [outline(curve, ord(character)) for curve in curves(path)]
    xs, ys = zip(*sum(contours, []))
    data = pack(">5h", len(contours), min(xs), min(ys), max(xs), max(ys))
    for count in range(1, len(contours) + 1):
        data += pack(">H", sum(map(len, contours[:count])) - 1)
    data += bytes(2) + b"\x41" + b"\x01" * (len(xs) - 1)
    for values in (xs, ys):
        data += b"".join(pack(">h", b - a) for a, b in zip((0,) + values, values))
    return padded(data), max(xs) + MARGIN - RADIUS - 15, min(xs)


def character_map(characters):
    codes = [ord(character) for character in characters] + [0xFFFF]
    count, power = len(codes), len(codes).bit_length() - 1
    deltas = [(i + 1 - code) % 0x10000 for i, code in enumerate(codes[:-1])] + [1]
    words = [4, 16 + 8 * count, 0, 2 * count, 2 << power, power, 2 * count - (2 << power)]
    words += codes + [0] + codes + deltas + [0] * count
    return pack(f">4HI{len(words)}H", 0, 1, 3, 1, 12, *words)


def names():
    texts = ["Chalk", "Regular", "Chalk", "Chalk", "Version 1.0", "Chalk"]
    records, strings = b"", b""
    for number, text in enumerate(texts, 1):
        records += pack(">6H", 3, 1, 0x409, number, 2 * len(text), len(strings))
        strings += text.encode("utf-16-be")
    return pack(">3H", 0, len(texts), 6 + len(records)) + records + strings


def tables(strokes):
    characters = sorted(strokes)
    glyphs = [(b"", SPACE, 0)] * 2 + [glyph(it, strokes[it]) for it in characters]
    offsets = [sum(len(it[0]) for it in glyphs[:i]) for i in range(len(glyphs) + 1)]
    return {
        b"OS/2": pack(">5H52x3H3h2H8x", 1, 500, 400, 5, 0, 0x40, 32, ord(characters[-1]),
                      ASCENT, DESCENT, 0, ASCENT, -DESCENT),
        b"cmap": character_map([" "] + characters),
        b"glyf": b"".join(data for data, _, _ in glyphs),
        b"head": pack(">4I2H16x9h", 0x10000, 0x10000, 0, 0x5F0F3CF5, 3, EM, *BOUNDS, 0, 8, 2, 1, 0),
        b"hhea": pack(">I8h14xH", 0x10000, ASCENT, DESCENT, 0, EM, -100, 0, EM, 1, len(glyphs)),
        b"hmtx": b"".join(pack(">Hh", width, left) for _, width, left in glyphs),
        b"loca": pack(f">{len(offsets)}I", *offsets),
        b"maxp": pack(">I6H16x", 0x10000, len(glyphs), 400, 16, 0, 0, 2),
        b"name": names(),
        b"post": pack(">2I2h20x", 0x30000, 0, -150, 60),
    }


def font(parts):
    power = len(parts).bit_length() - 1
    directory = pack(">I4H", 0x10000, len(parts), 16 << power, power, 16 * len(parts) - (16 << power))
    body = b""
    for tag, data in parts.items():
        checksum = sum(unpack(f">{len(padded(data)) // 4}I", padded(data))) % 2**32
        directory += pack(">4s3I", tag, checksum, 12 + 16 * len(parts) + len(body), len(data))
        body += padded(data)
    return directory + body


lines = (HERE / "strokes.txt").read_text(encoding="utf-8").splitlines()
(HERE.parent / "site/chalk.ttf").write_bytes(font(tables({line[0]: line[2:] for line in lines})))
