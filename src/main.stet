// stalls STALLS VENDORS COMPETING
//
// Reads the three files, and prints the layout. It exits with 1 for a mistake in a file, with 2 for
// a wrong command line or a file that can't be read, and with 3 if output was lost.
import cli
import io
import system
import ./allocate
import ./input
import ./report

// Assigns market vendors to stalls, and says why anyone waits or misses their first choice.
data Options {
  stalls: cli.File,     // CSV with the columns stall,frontage,power,water,neighbors
  vendors: cli.File,    // CSV with the columns vendor,sells,frontage,power,water,seniority,prefers
  competing: cli.File,  // a line for each group of products that compete, such as coffee,tea
}

Options is cli.Cli {
  stalls as "STALLS", vendors as "VENDORS", competing as "COMPETING"
}

fn Options.file_name(self, source: input.Source) -> Str {
  match source {
    :stalls => @stalls.text()
    :vendors => @vendors.text()
    :competing => @competing.text()
  }
}

// Prints on standard error, with any control characters escaped.
fn print_message(message: Str) { Log.line("stalls: {system.unquoted_line(message)}") }

fn report_error(exit_code: u8, message: Str) -> u8 {
  print_message(message)
  exit_code
}

fn main() -> u8 {
  options = cli.read<Options>("stalls") catch e { return cli.report(e) }
  market = input.read_market(
    io.read_text(options.stalls.path()),
    io.read_text(options.vendors.path()),
    io.read_text(options.competing.path()),
  ) catch e {
    return match e {
      input.Mistake(mistake) => {
        report_error(1, "{options.file_name(mistake.source)}:{mistake.line}: {mistake.message}")
      }
      io.Error(problem) => report_error(2, "{problem}")
    }
  }

  // Its seller may only be away today, but a misspelling would put competitors side by side.
  for product in market.unsold_products() {
    print_message("{options.competing.text()}: warning: no vendor sells \"{product}\"")
  }

  text = report.render(market, allocate.allocate(market))
  io.with_stdout(add => add(text)) catch e {
    return report_error(3, "the output is incomplete: {e}")
  }

  0
}
