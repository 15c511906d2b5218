// graintrain SITE
//
// Loads a train from a simulated grain elevator.
import cli
import io
import system
import ./site_file

// Loads a train from a simulated grain elevator.
data Options {
  site: cli.File,  // the elevator and the train, in JSON
}

Options is cli.Cli { site as "SITE" }

fn report_error(exit_code: u8, message: Str) -> u8 {
  io.report(exit_code, "graintrain: {system.unquoted_line(message)}")
}

fn main() -> u8 {
  options = cli.read<Options>("graintrain") catch e { return cli.report(e) }
  source = io.read(options.site.path()) catch e { return report_error(2, "{e}") }
  site = site_file.parse(source) catch e { return report_error(2, e.reason) }
  Console.print("{site.cars.size.with_noun("car", "cars")} to load")
  0
}
