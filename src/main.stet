// yacht-claims [--json] [FILE]
//
// Settles the estate in FILE, or on standard input, and prints the result. It exits with 1 for a
// mistake in the estate, 2 for a wrong option or unreadable input, and 3 if output was lost.
import cli
import io
import json
import system
import yacht_claims

// Divides the sale proceeds of yachts among the claims against them.
data Options {
  file: cli.File?,  // the estate, as JSON (standard input if left out)
  as_json: Bool,    // print the settlement as JSON
}

Options is cli.Cli { file as "FILE", as_json as "--json" }

fn settlement_text(source: [u8], as_json: Bool) -> Text {
  settled = yacht_claims.settle(yacht_claims.read_estate(source))
  if as_json { json.pretty(json.encode(settled)) + "\n" } else { yacht_claims.text_report(settled) }
}

fn read_input(file: cli.File?) -> List<u8> { io.reader_or_stdin(file?.path()).read_all() }

fn report_error(exit_code: u8, message: Str) -> u8 {
  io.report(exit_code, "yacht-claims: {system.unquoted_line(message)}")
}

fn main() -> u8 {
  options = cli.read<Options>("yacht-claims") catch e { return cli.report(e) }
  source = read_input(options.file) catch e { return report_error(2, "{e}") }
  output = settlement_text(source, options.as_json) catch e { return report_error(1, "{e}") }
  io.write_stdout(output) catch e { return report_error(3, "the output is incomplete: {e}") }

  0
}
