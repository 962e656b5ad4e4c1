// stalls STALLS VENDORS COMPETING
//
// Reads the three files, and prints the layout. It exits with 1 for a mistake in a file, with 2 for
// a wrong command line or a file that can't be read, and with 3 if output was lost.
import cli
import io
import system
import ./allocate
import ./input
import ./report

// Assigns market vendors to stalls, and says why anyone waits or misses their first choice.
data Options {
  stalls: cli.File,  // CSV with the columns stall,frontage,power,water,neighbors[,joins][,closed]
  vendors: cli.File,  // CSV with the columns vendor,sells,frontage,power,water,seniority,prefers
  competing: cli.File,  // a line for each group of products that compete, such as coffee,tea
}

Options is cli.Cli {
  stalls as "STALLS", vendors as "VENDORS", competing as "COMPETING"
}

fn Options.file_name(self, source: input.Source) -> Str {
  match source {
    :stalls => @stalls.text()
    :vendors => @vendors.text()
    :competing => @competing.text()
  }
}

// Prints on standard error, with any control characters escaped.
fn print_message(message: Str) { Log.line("stalls: {system.unquoted_line(message)}") }

fn report_error(exit_code: u8, message: Str) -> u8 {
  print_message(message)
  exit_code
}

fn main() -> u8 {
  // The market is read from the three files that the command line names, each in its own role.
  claim before input.read_market(stalls, vendors, competing) {
    any cli.read<Options>(_, _, _, _, _) returned named {
      (any io.read_text(path, _) returned text { path == named.stalls.path() and text == stalls })
        and (any io.read_text(path, _) returned text {
          path == named.vendors.path() and text == vendors
        })
        and (any io.read_text(path, _) returned text {
          path == named.competing.path() and text == competing
        })
    }
  }

  // The report is about that market. `render` itself requires a layout that obeys its rules.
  claim before report.render(reported, _) {
    any input.read_market(_, _, _) returned as_read { as_read.market == reported }
  }

  // A run that reads a market and exits with 0 has printed that report, and nothing else.
  claim result != 0
    or input.read_market never called
    or any report.render(_, _) returned rendered { io.printed() == rendered.bytes }

  options = cli.read<Options>("stalls") catch e { return cli.report(e) }
  reading = input.read_market(
    io.read_text(options.stalls.path()),
    io.read_text(options.vendors.path()),
    io.read_text(options.competing.path()),
  ) catch e {
    return match e {
      input.Mistake(mistake) => {
        report_error(1, "{options.file_name(mistake.source)}:{mistake.line}: {mistake.message}")
      }
      io.Error(problem) => report_error(2, "{problem}")
    }
  }

  for lone in reading.lone_products {
    print_message(
      "{options.competing.text()}:{lone.line}: warning: "
        + "\"{lone.product}\" is alone on its line, so the line has no effect"
    )
  }

  // Its seller may only be away today, but a misspelling would put competitors side by side.
  for product in reading.unsold_products {
    print_message("{options.competing.text()}: warning: no vendor sells \"{product}\"")
  }

  text = report.render(reading.market, allocate.allocate(reading.market))
  io.with_stdout(add => add(text)) catch e {
    return report_error(3, "the output is incomplete: {e}")
  }

  0
}
