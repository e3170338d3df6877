"""The Python side of fods.stet: turns a flat OpenDocument file into the cells that hold something."""
import re
from xml.etree import ElementTree

from stet import Cell, Kind, Sheet, Unreadable

OFFICE = "{urn:oasis:names:tc:opendocument:xmlns:office:1.0}"
TABLE = "{urn:oasis:names:tc:opendocument:xmlns:table:1.0}"
TEXT = "{urn:oasis:names:tc:opendocument:xmlns:text:1.0}"
STYLE = "{urn:oasis:names:tc:opendocument:xmlns:style:1.0}"
FO = "{urn:oasis:names:tc:opendocument:xmlns:xsl-fo-compatible:1.0}"
CALC = "{urn:org:documentfoundation:names:experimental:calc:xmlns:calcext:1.0}"

ROW_GROUPS = {TABLE + name for name in ("table-header-rows", "table-rows", "table-row-group")}
COLUMN_GROUPS = {TABLE + name for name in ("table-header-columns", "table-columns", "table-column-group")}
SPACES = {TEXT + name for name in ("s", "tab", "line-break")}
BOLD_WEIGHTS = {"bold", "600", "700", "800", "900"}
NUMBER = re.compile(r"[-+]?(\d+\.?\d*|\.\d+)([eE][-+]?\d+)?", re.ASCII)
FORMULA_ERROR = re.compile(r"#[A-Z/0]+[!?]|#N/A|Err:\d+")

POSITIONS = 1 << 31  # As in fods.stet.

# A few bytes can say "repeat this cell a billion times". One such file mustn't take all the memory,
# and the other schools' answers with it.
MAX_CELLS = 1_000_000
MAX_CHARACTERS = 100_000_000


def parse(document: bytes) -> list[Sheet]:
    if document.startswith(b"PK"):
        raise Unreadable("it's a zipped file, such as .ods or .xlsx, and not a flat .fods one")
    try:
        root = ElementTree.fromstring(document)
    except (ElementTree.ParseError, LookupError, ValueError) as error:  # The last two are for encodings.
        raise Unreadable(f"it isn't well-formed XML ({error})") from None

    spreadsheet = root.find(f"{OFFICE}body/{OFFICE}spreadsheet")
    if spreadsheet is None:
        raise Unreadable("it isn't an OpenDocument spreadsheet")

    reader = Reader(bold_styles(root))
    try:
        sheets = [reader.sheet(table) for table in spreadsheet.findall(TABLE + "table")]
    except RecursionError:
        raise Unreadable("its XML is nested too deeply") from None

    # A cell is cited by its sheet's name.
    if len({sheet.name for sheet in sheets}) < len(sheets):
        raise Unreadable("two of its sheets have the same name")
    return sheets


class Reader:
    def __init__(self, bold):
        self.bold = bold
        self.cell_count = 0
        self.character_count = 0

    def sheet(self, table):
        name = table.get(TABLE + "name")
        if not name:
            raise Unreadable("one of its sheets has no name")

        columns = list(runs(members(table, TABLE + "table-column", COLUMN_GROUPS), "columns"))
        cells = []
        for rows, row in runs(members(table, TABLE + "table-row", ROW_GROUPS), "rows"):
            places = (each for each in row if each.tag in (TABLE + "table-cell", TABLE + "covered-table-cell"))
            for repeats, element in runs(places, "columns"):
                # A covered cell is under a merged one, where nobody sees what it holds.
                if element.tag == TABLE + "table-cell":
                    style = element.get(TABLE + "style-name") or default_style(row, columns, repeats.start)
                    cells += self.cells(element, rows, repeats, style in self.bold)
        return Sheet(name, cells)

    def cells(self, element, rows, columns, is_bold):
        kind, text = content(element)
        formula = element.get(TABLE + "formula", "")
        if not text and not formula:
            return []

        copies = len(rows) * len(columns)
        self.cell_count += copies
        self.character_count += copies * (len(text) + len(formula))
        if self.cell_count > MAX_CELLS or self.character_count > MAX_CHARACTERS:
            raise Unreadable("it has over a million filled cells, or over 100 million characters")

        height, width = count(element, "number-rows-spanned"), count(element, "number-columns-spanned")
        return [Cell(row, column, kind, text, formula, height, width, is_bold) for row in rows for column in columns]


def members(parent, tag, groups):
    """Yields a table's rows or columns, from inside any groups, but not those of a table in a cell."""
    for child in parent:
        if child.tag == tag:
            yield child
        elif child.tag in groups:
            yield from members(child, tag, groups)


def runs(elements, direction):
    """Yields each element with the range of rows or columns that it's repeated over."""
    start = 0
    for element in elements:
        end = start + count(element, f"number-{direction}-repeated")
        if end > POSITIONS:
            raise Unreadable(f"it has more {direction} than any spreadsheet can")
        yield range(start, end), element
        start = end


def count(element, attribute):
    text = element.get(TABLE + attribute, "1")
    if not (text.isascii() and text.isdigit() and len(text) <= 10 and 1 <= int(text) < POSITIONS):
        raise Unreadable(f"it has an invalid {attribute}")
    return int(text)


def content(cell):
    # Only the cell's own paragraphs count, and not those of its comment or of a drawing.
    shown = " ".join(" ".join(map(visible_text, cell.findall(TEXT + "p"))).split())
    value_type = cell.get(OFFICE + "value-type", "string")

    # A failed formula may be stored as the number 0.
    if cell.get(CALC + "value-type") == "error" or FORMULA_ERROR.fullmatch(shown):
        return Kind.error, shown

    # A zero that shows as nothing looks blank to whoever filled in the sheet.
    stored = cell.get(OFFICE + "value", "")
    is_zero = NUMBER.fullmatch(stored) and float(stored) == 0
    if is_zero and not shown and value_type in ("float", "currency", "percentage"):
        return Kind.number, ""
    if value_type in ("float", "currency"):
        return (Kind.number, stored) if NUMBER.fullmatch(stored) else (Kind.error, shown)
    if value_type in ("string", "void"):
        return Kind.words, shown or " ".join(cell.get(OFFICE + "string-value", "").split())
    return Kind.formatted, shown or cell.get(f"{OFFICE}{value_type}-value") or stored


def visible_text(element):
    pieces = [element.text or ""]
    for child in element:
        if child.tag in SPACES:
            pieces.append(" ")
        elif child.tag.startswith(TEXT):
            pieces.append(visible_text(child))
        pieces.append(child.tail or "")
    return "".join(pieces)


def bold_styles(root):
    """The names of the cell styles that are bold, or that leave their weight to one that is."""
    bold, heirs = [], {}
    for style in root.iter(STYLE + "style"):
        if style.get(STYLE + "family", "table-cell") != "table-cell":
            continue
        name = style.get(STYLE + "name", "")
        weighted = style.find(f"{STYLE}text-properties[@{FO}font-weight]")
        if weighted is None:
            heirs.setdefault(style.get(STYLE + "parent-style-name"), []).append(name)
        elif weighted.get(FO + "font-weight") in BOLD_WEIGHTS:
            bold.append(name)

    for name in bold:  # The list grows as it's read.
        bold += heirs.pop(name, [])
    return set(bold)


def default_style(row, columns, position):
    attribute = TABLE + "default-cell-style-name"
    return row.get(attribute) or next((column.get(attribute) for run, column in columns if position in run), None)
