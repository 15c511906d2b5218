// graintrain SITE [--deadline DURATION] [--seed N]
//
// Loads a train from a simulated grain elevator.
import cli
import io
import system
import ./day
import ./plant/simulator { Plant, Simulator }
import ./report
import ./site_file

// Loads a train from a simulated grain elevator.
data Options {
  site: cli.File,            // the elevator and the train, in JSON
  deadline: Deadline = 24h,  // when the train leaves
  seed: Int = 1,             // chooses how the simulated gates and motors differ from their ratings
}

Options is cli.Cli { site as "SITE", deadline as "--deadline DURATION" }

type Deadline = Duration where 0s <= it <= 24h, "must be within one day"

fn report_error(exit_code: u8, message: Str) -> u8 {
  io.report(exit_code, "graintrain: {system.unquoted_line(message)}")
}

fn main() -> u8 {
  options = cli.read<Options>("graintrain") catch e { return cli.report(e) }
  source = io.read(options.site.path()) catch e { return report_error(2, "{e}") }
  site = site_file.parse(source) catch e { return report_error(2, e.reason) }
  summary = with Plant = Simulator.new(site, options.seed) {
    day.run(site, options.deadline.seconds())
  }

  io.write_stdout(report.text(site, summary)) catch e {
    return report_error(3, "the output is incomplete: {e}")
  }

  if summary.shortfalls.all(shortfall => shortfall is none) { 0 } else { 1 }
}
