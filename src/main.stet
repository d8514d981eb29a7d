// plant-image [--addresses] [FILE]
//
// Reads a plant's stations and fields, and maps them into one circulating message.
must not panic

import cli
import io
import system
import ./addresses { address_list }
import ./layout { Layout, plan }
import ./parse
import ./plant { Plant }
import ./report
import ./rules { is_safe, selects_all }
import ./trace { write_trace }

// Maps a plant's fields into one message. Reads standard input if there's no FILE.
data Options {
  file: cli.FileOrDash?,
  addresses: Bool,  // print the controller's address list, as CSV, in place of the report
}

Options is cli.Cli { file as "FILE" }

fn report_error(exit_code: u8, message: Str) -> u8 {
  io.report(exit_code, "plant-image: {system.unquoted_line(message)}")
}

fn report_lost_output(error: io.Error) -> u8 {
  report_error(3, "the output is incomplete: {error}")
}

fn print_help(lines: [LogLine]) fails io.Error {
  io.with_stdout(add => for line in lines { add("{line}\n") })
}

fn print_tables(plant: Plant, layout: Layout) fails io.Error {
  proved require is_safe(plant, layout), selects_all(plant, layout)
  claim if succeeds {
    io.printed() == report.summary(plant, layout) + report.window_tables(plant, layout)
  }

  io.with_stdout(add => {
    add(report.summary(plant, layout))
    add(report.window_tables(plant, layout))
  })
}

fn print_trace(plant: Plant, layout: Layout) fails io.Error {
  proved require is_safe(plant, layout), selects_all(plant, layout)

  io.with_stdout(add => write_trace(plant, layout, add))
}

fn print_addresses(plant: Plant, layout: Layout) fails io.Error {
  proved require is_safe(plant, layout), selects_all(plant, layout)
  claim if succeeds { io.printed() == address_list(plant, layout) }

  io.with_stdout(add => add(address_list(plant, layout)))
}

fn main() -> u8 {
  // What's printed is the layout that was planned for the plant that was read, so a plant that's
  // refused gets none.
  claim before plan(planned) { last parse.parse(_) returned parsed and parsed == planned }
  claim before print_tables(shown, tables) {
    last plan(planned) returned laid_out and planned == shown and laid_out == tables
  }

  claim before print_trace(shown, traced) {
    last print_tables(plant: shown, layout: traced) returned _
  }

  claim before print_addresses(shown, listed) {
    last plan(planned) returned laid_out and planned == shown and laid_out == listed
  }

  // The option chooses between the list and the report, and a run that succeeds prints all of it.
  claim before print_addresses(_, _) { last cli.read<Options> returned chosen and chosen.addresses }
  claim before print_tables(_, _) {
    last cli.read<Options> returned chosen and not chosen.addresses
  }

  claim if result == 0 {
    after plan(_) returned _ { print_trace returned _ or print_addresses returned _ }
  }

  claim never uses Stdout except [
    cli.read,
    cli.report,
    print_addresses,
    print_help,
    print_tables,
    print_trace,
  ]

  // The library would exit with 101 if its help were lost, so the help is printed here.
  options = cli.read<Options>("plant-image", prints_help: false) catch stop {
    if stop.reason is not :help { return cli.report(stop) }
    print_help(stop.help) catch e { return report_lost_output(e) }
    return 0
  }

  input = io.reader_or_stdin(options.file?.path()).read_all() catch e {
    return report_error(2, "{e}")
  }

  plant = parse.parse(input) catch mistake {
    return report_error(1, "line {mistake.line}: {mistake.problem.message()}")
  }

  layout = plan(plant) catch e {
    needed = e.needed.with_noun("window")
    return report_error(1, "station {e.station} needs {needed}, but supports {e.supported}")
  }

  {
    if options.addresses {
      print_addresses(plant, layout)
    } else {
      print_tables(plant, layout)
      print_trace(plant, layout)
    }
  } catch e {
    return report_lost_output(e)
  }

  0
}
