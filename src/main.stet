// plant-image [FILE]
//
// Reads a plant's stations and fields, and maps them into one circulating message.
must not panic

import cli
import io
import system
import ./layout { plan }
import ./parse
import ./pass { simulate_pass }
import ./report
import ./trace { write_trace }

// Maps a plant's fields into one message. Reads standard input if there's no FILE.
data Options { file: cli.FileOrDash? }

Options is cli.Cli { file as "FILE" }

fn report_error(exit_code: u8, message: Str) -> u8 {
  io.report(exit_code, "plant-image: {system.unquoted_line(message)}")
}

fn main() -> u8 {
  options = cli.read<Options>("plant-image") catch e { return cli.report(e) }
  input = io.reader_or_stdin(options.file?.path()).read_all() catch e {
    return report_error(2, "{e}")
  }

  plant = parse.parse(input) catch mistake {
    return report_error(1, "line {mistake.line}: {mistake.problem.message}")
  }

  layout = plan(plant) catch e {
    needed = e.needed.with_noun("window")
    return report_error(1, "station {e.station} needs {needed}, but supports {e.supported}")
  }

  io.with_stdout(add => {
    add(report.summary(plant, layout))
    add(report.window_tables(plant, layout))
    write_trace(plant, layout, simulate_pass(plant, layout), add)
  }) catch e {
    return report_error(3, "the output is incomplete: {e}")
  }

  0
}
