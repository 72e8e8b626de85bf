"""Reads a PDF from Chromium as it would look on paper. It knows just the operators that the page needs."""
import copy, re, zlib
from dataclasses import dataclass

TOKEN = re.compile(r"<<.*?>>|<[0-9A-Fa-f]*>|\[.*?\]|\S+", re.S)
ADVANCE = 0.602  # A column of the fixed-width font, in ems.


@dataclass
class Letter:
    text: str
    x: float
    y: float
    size: float
    ink: tuple
    ground: tuple
    is_boxed: bool = False

    def contrast(self):
        dark, light = sorted(map(luminance, [self.ink, self.ground]))
        return (light + 0.05) / (dark + 0.05)


def luminance(color):
    red, green, blue = (c / 12.92 if c <= 0.04045 else ((c + 0.055) / 1.055) ** 2.4 for c in color)
    return 0.2126 * red + 0.7152 * green + 0.0722 * blue


def blend(under, over, alpha):
    return tuple(a + (b - a) * alpha for a, b in zip(under, over))


def has(box, x, y):
    return box[0] <= x <= box[2] and box[1] <= y <= box[3]


def times(a, b):
    return [a[0] * b[0] + a[1] * b[2], a[0] * b[1] + a[1] * b[3], a[2] * b[0] + a[3] * b[2],
            a[2] * b[1] + a[3] * b[3], *moved(b, a[4], a[5])]


def moved(matrix, x, y):
    return x * matrix[0] + y * matrix[2] + matrix[4], x * matrix[1] + y * matrix[3] + matrix[5]


@dataclass
class Pen:
    matrix: tuple = (1, 0, 0, 1, 0, 0)
    clip: tuple = (0, 0, 1e4, 1e4)
    color: tuple = (0, 0, 0)
    alpha: float = 1
    group_alpha: float = 1

    def box(self, points):
        xs, ys = zip(*(moved(self.matrix, x, y) for x, y in points))
        left, bottom, right, top = self.clip
        return max(min(xs), left), max(min(ys), bottom), min(max(xs), right), min(max(ys), top)


class Pdf:
    def __init__(self, data):
        self.heads, self.streams = {}, {}
        for found in re.finditer(rb"(\d+) 0 obj\n(.*?)( stream\n|\nendobj)", data, re.S):
            number, head = int(found[1]), found[2].decode("latin-1")
            self.heads[number] = head
            if found[3] == b" stream\n":
                stream = data[found.end():][:int(re.search(r"/Length (\d+)", head)[1])]
                self.streams[number] = (zlib.decompress(stream) if "Flate" in head else stream).decode("latin-1")

    def linked(self, number, name):
        return int(re.search(rf"{name} (\d+) 0 R", self.heads[number])[1])

    def characters(self, font):
        table, body = {}, self.streams[self.linked(font, "/ToUnicode")].split("endcodespacerange")[1]
        for first, last, start in re.findall(r"^<(\w+)> (?:<(\w+)> )?<(\w+)>", body, re.M):
            for step in range(int(last or first, 16) - int(first, 16) + 1):
                code = (int(start, 16) + step).to_bytes(len(start) // 2, "big")
                table[int(first, 16) + step] = code.decode("utf-16-be")
        return table

    def pages(self):
        """Each page's letters, with the colors that they end up in and on."""
        for number, head in sorted(self.heads.items()):
            if re.search(r"/Type /Page\b", head):
                self.letters, self.fills, self.outlines = [], [], []
                self.draw(number, self.streams[self.linked(number, "/Contents")], Pen())
                for letter in self.letters:
                    letter.is_boxed = any(has(box, letter.x, letter.y) for box in self.outlines)
                yield self.letters

    def draw(self, owner, stream, pen):
        saved, args, path = [], [], []
        for token in TOKEN.findall(stream):
            if not re.fullmatch(r"[A-Za-z]+\*?", token):
                args.append(token)
                continue
            numbers = [float(arg) for arg in args if re.fullmatch(r"-?[\d.]+", arg)]
            match token:
                case "q": saved.append(copy.copy(pen))
                case "Q": pen = saved.pop()
                case "cm": pen.matrix = times(numbers, pen.matrix)
                case "rg": pen.color = tuple(numbers)
                case "gs":
                    alpha = re.search(r"/ca ([\d.]+)", self.heads[self.linked(owner, args[0])])
                    if alpha: pen.alpha = float(alpha[1])
                case "m" | "l" | "c": path.append(numbers[-2:])
                case "re": path += [numbers[:2], [numbers[0] + numbers[2], numbers[1] + numbers[3]]]
                case "W" | "W*": pen.clip = pen.box(path)
                case "f" | "f*": self.fill(pen.box(path), pen.color, pen.alpha * pen.group_alpha)
                case "S": self.outlines.append(pen.box(path))
                case "Tf": characters, size = self.characters(self.linked(owner, args[0])), numbers[0]
                case "Tm": line = numbers
                case "Td": line = times([1, 0, 0, 1, *numbers], line)
                case "Tj":
                    for at, code in enumerate(re.findall(r"\w{4}", args[0])):
                        self.write(characters[int(code, 16)], at, size, times(line, pen.matrix), pen)
                case "Do":
                    group = self.linked(owner, args[0])
                    if "/Subtype /Form" in self.heads[group]:
                        self.draw(group, self.streams[group], Pen(pen.matrix, pen.clip, group_alpha=pen.alpha))
            if token in ("f", "f*", "S", "n"): path = []
            args = []

    def fill(self, box, color, alpha):
        self.fills.append((box, color, alpha))
        for letter in self.letters:
            if has(box, letter.x, letter.y):
                letter.ink, letter.ground = blend(letter.ink, color, alpha), blend(letter.ground, color, alpha)

    def write(self, text, at, size, matrix, pen):
        x, y = moved(matrix, (at + 0.5) * ADVANCE * size, 0.3 * size)
        if text.isspace() or not has(pen.clip, x, y):
            return
        ground = (1, 1, 1)
        for box, color, alpha in self.fills:
            if has(box, x, y): ground = blend(ground, color, alpha)
        ink = blend(ground, pen.color, pen.alpha * pen.group_alpha)
        self.letters.append(Letter(text, x, y, size * abs(matrix[0]), ink, ground))


def read_rows(data):
    """The rows of letters, from the top of the first page down."""
    rows = []
    for letters in Pdf(data).pages():
        heights = sorted({round(letter.y, 1) for letter in letters}, reverse=True)
        for height in heights:
            rows.append(sorted((it for it in letters if round(it.y, 1) == height), key=lambda it: it.x))
    return rows
