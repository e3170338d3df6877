import cli
import io
import system
import ./fods { Fods }

// Lists the sheets of a flat OpenDocument spreadsheet.
data Options { blank: cli.File }

Options is cli.Cli { blank as "BLANK" }

fn main() -> u8 {
  options = cli.read<Options>("collect") catch e { return cli.report(e) }
  document = io.read(options.blank.path()) catch e { return io.report(2, "collect: {e}") }
  sheets = Fods.parse(document) catch e {
    return io.report(2, "collect: {options.blank}: {system.unquoted_line(e.reason)}")
  }

  for sheet in sheets { Console.print("{sheet.name}: {sheet.cells.size} cells") }
  0
}
