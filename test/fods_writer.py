"""Writes small flat OpenDocument files for the scripts in this folder."""
from xml.sax.saxutils import escape, quoteattr

NAMESPACES = "".join(
    f'\n  xmlns:{name}="urn:oasis:names:tc:opendocument:xmlns:{name}:{version}"'
    for name, version in [("office", "1.0"), ("table", "1.0"), ("text", "1.0"), ("of", "1.2")]
)


def cell(value):
    """A value is None, a text, a number, or a number and the formula that gave it."""
    if value is None:
        return "<table:table-cell/>"
    value, formula = value if isinstance(value, tuple) else (value, None)
    kind = '"string"' if isinstance(value, str) else f'"float" office:value="{value}"'
    formula = f" table:formula={quoteattr('of:=' + formula)}" if formula else ""
    return f"<table:table-cell{formula} office:value-type={kind}><text:p>{escape(str(value))}</text:p></table:table-cell>"


def write(path, sheet, rows):
    with open(path, "w", encoding="utf-8") as file:
        file.write('<?xml version="1.0" encoding="UTF-8"?>\n')
        file.write(f'<office:document{NAMESPACES}\n  office:version="1.3"')
        file.write(' office:mimetype="application/vnd.oasis.opendocument.spreadsheet">\n')
        file.write(f"<office:body><office:spreadsheet><table:table table:name={quoteattr(sheet)}>\n")
        file.write(f'<table:table-column table:number-columns-repeated="{max(map(len, rows))}"/>\n')
        for row in rows:
            file.write(f"<table:table-row>{''.join(map(cell, row or [None]))}</table:table-row>\n")
        file.write("</table:table></office:spreadsheet></office:body>\n</office:document>\n")
