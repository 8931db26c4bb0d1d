"""Reads the lines of text and the boxes in a built PDF file, and checks that they can be seen."""
import itertools
import re
from collections import namedtuple

# Measured from the top left of the page. A box has no words.
Mark = namedtuple("Mark", "page left top right bottom words is_white is_tick_box")

MARGIN = 48
HEAD_MARGIN = 18  # A running head is in the top margin, as the footer is in the bottom one.
PAGE = re.compile(r"\nstream\n(.*?)\nendstream", re.S)
TEXT = re.compile(r"(\S+) g BT /(\w+) (\d+) Tf (\S+) (\S+) Td \((.*)\) Tj ET")
BOX = re.compile(r"\S+ G (\S+) (\S+) (\S+) (\S+) re S")
SOLID = re.compile(r"(\S+) g (\S+) (\S+) (\S+) (\S+) re f")

# The keys that the PDF standard requires of each type of object, and the type that a key leads to.
REQUIRED_KEYS = {
    "Catalog": "Pages",
    "Pages": "Kids Count",
    "Page": "Parent Resources MediaBox",
    "Font": "Subtype BaseFont FirstChar LastChar Widths FontDescriptor",
    "FontDescriptor": "FontName Flags FontBBox ItalicAngle Ascent Descent CapHeight StemV",
}
LEADS_TO = {"Pages": "Pages", "Parent": "Pages", "regular": "Font", "bold": "Font", "FontDescriptor": "FontDescriptor"}


def check_objects(pdf):
    objects = dict(re.findall(r"^(\d+) 0 obj\n(.*?)\n(?:stream|endobj)$", pdf, re.S | re.M))
    for number, body in objects.items():
        if typed := re.match(r"<< /Type /(\w+)", body):
            for key in REQUIRED_KEYS[typed[1]].split():
                assert f"/{key} " in body[typed.end() :], f"object {number} has no {key}"
        for key, target in re.findall(r"/(\w+) (\d+) 0 R", body):
            opening = "<< /Length " if key == "Contents" else f"<< /Type /{LEADS_TO[key]} "
            assert objects[target].startswith(opening), f"object {number} has the wrong {key}"


def read_page(page, contents, height, widths):
    for line in contents.split("\n"):
        if text := TEXT.fullmatch(line):
            size, x, y = int(text[3]), int(text[4]), height - int(text[5])
            codes = text[6].encode().decode("unicode_escape").encode("latin-1")
            right = x + size * sum(widths[text[2]][code - 32] for code in codes) / 1000
            yield Mark(page, x, y - size, right, y + size / 4, codes.decode("cp1252"), text[1] == "1", False)
        elif box := BOX.fullmatch(line):
            x, y, across, down = map(int, box.groups())
            yield Mark(page, x, height - y - down, x + across, height - y, "", False, across == down)


def overlaps(mark, area):
    left, top, right, bottom = area
    return left < mark.right and mark.left < right and top < mark.bottom and mark.top < bottom


def is_inside(mark, area):
    left, top, right, bottom = area
    return left <= mark.left and mark.right <= right and top <= mark.top and mark.bottom <= bottom


def check_visible(contents, height, widths):
    """Each mark stands out from what's behind it, and nothing is painted over it."""
    drawn, backgrounds = [], []
    for line in contents.split("\n"):
        gray = float(line.split()[0])
        if solid := SOLID.fullmatch(line):
            x, y, across, down = map(int, solid.groups()[1:])
            area = (x, height - y - down, x + across, height - y)
            assert not any(overlaps(mark, area) for mark in drawn), f"{line} hides something"
            backgrounds.insert(0, (area, gray))
        for mark in read_page(0, line, height, widths):
            behind = next((shade for area, shade in backgrounds if is_inside(mark, area)), 1)
            assert abs(gray - behind) > 0.8, f"{mark} is too like its background"
            drawn.append(mark)


def check_no_overlap(marks):
    marks = sorted(marks, key=lambda mark: mark.top)
    for at, upper in enumerate(marks):
        for lower in itertools.takewhile(lambda mark: mark.top < upper.bottom, marks[at + 1 :]):
            assert upper.right <= lower.left or lower.right <= upper.left, f"{upper} overlaps {lower}"


def read_marks(name):
    """Returns the marks in the order that they're drawn, without the footers."""
    with open(f"out/{name}.pdf") as file:
        pdf = file.read()
    check_objects(pdf)
    width, height = map(int, re.search(r"/MediaBox \[0 0 (\d+) (\d+)\]", pdf).groups())
    regular, bold = ([int(each) for each in row.split()] for row in re.findall(r"/Widths \[(.*?)\]", pdf))
    widths = {"regular": regular, "bold": bold}
    smallest = 18 if name.endswith("large-print") else 10 if name == "staff-guide" else 11
    assert min(int(text[3]) for text in TEXT.finditer(pdf)) == smallest, f"{name} has the wrong size of type"
    body = []
    for page, contents in enumerate(PAGE.findall(pdf)):
        marks = list(read_page(page, contents, height, widths))
        check_visible(contents, height, widths)
        check_no_overlap(marks)
        for at, mark in enumerate(marks):
            is_footer = at >= len(marks) - 2
            highest = HEAD_MARGIN if at == 0 and mark.words.endswith(", continued") else MARGIN
            lowest = height - (MARGIN / 2 if is_footer else MARGIN)
            assert MARGIN <= mark.left and mark.right <= width - MARGIN, f"{mark} is in the margin"
            assert highest <= mark.top and mark.bottom <= lowest, f"{mark} is in the margin"
        body += marks[:-2]
    return body


def read_versions(path):
    """Returns the version code on each page."""
    with open(path) as file:
        return [re.search(r"\(Version ([0-9A-F]{8})", page)[1] for page in PAGE.findall(file.read())]
