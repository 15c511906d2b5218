// graintrain SITE [--deadline DURATION] [--seed N] [--log] [--speed N]
//
// Loads a train from a simulated grain elevator.
import cli
import io
import sockets
import system
import tasks
import unix
import ./crew
import ./day
import ./metronome { Metronome }
import ./pace { Pace }
import ./plant/hidden { Hidden }
import ./plant/simulator { Plant, Simulator }
import ./report
import ./site { Site }
import ./site_file

// Every gate is opened by the function that proves the interlock.
claim never uses Plant.open_gate except [crew.Crew.fill]

// The plant gets no command but from a job, or from the loop that moves time on.
claim never uses Plant except [crew.do_job, Plant.tick]
claim never uses Plant.tick except [day.oversee]

// A crew can only let a second pass by the wait that its claims are about.
claim never uses Metronome.join_waiting except [metronome.wait_a_second]
claim never uses Metronome.beat except [day.oversee]

const stop_signals: List<unix.SignalKind> = [:int, :term]

// How long the program has to wind the day up and report, once it's told to stop.
const grace = 5s

// Loads a train from a simulated grain elevator.
data Options {
  site: cli.File,            // the elevator and the train, in JSON
  deadline: Deadline = 24h,  // when the train leaves
  seed: Int = 1,             // chooses how the simulated gates and motors differ from their ratings
  log: Bool,                 // print each step as it happens
  speed: pace.Speed?,        // run at N times real time, and not flat out
}

Options is cli.Cli { site as "SITE", deadline as "--deadline DURATION" }

type Deadline = Duration where 0s <= it <= 24h, "must be within one day"

fn report_error(exit_code: u8, message: Str) -> u8 {
  io.report(exit_code, "graintrain: {system.unquoted_line(message)}")
}

// Runs the day and prints its report. Returns whether every car is full.
fn load_train(site: Site, hidden: Hidden, options: Options, signals: sockets.SignalQueue) -> Bool {
  var clock = Pace.new(options.speed)
  summary = with Plant = Simulator.new(site, hidden, options.seed) {
    day.run(site, options.deadline.seconds(), (second, entries) => {
      if options.log and not entries.is_empty() {
        io.write_stdout(report.log_lines(site, second, entries))
      }

      clock.wait_out(second, signals)
      if clock.was_signaled { :call_off } else { :carry_on }
    })
  }

  if options.log { io.write_stdout("\n") }
  io.write_stdout(report.text(site, summary))
  summary.shortfalls.all(shortfall => shortfall is none)
}

fn main() -> u8 {
  options = cli.read<Options>("graintrain") catch e { return cli.report(e) }
  source = io.read(options.site.path()) catch e { return report_error(2, "{e}") }
  (site, hidden) = site_file.parse(source) catch e { return report_error(2, e.reason) }

  // A signal calls the day off. It mustn't cancel the crews, who still have belts to run empty.
  (is_full, received) = sockets.until_signal(stop_signals, grace, () => {
    tasks.uncanceled(forever, () => {
      sockets.receive_signals(stop_signals, signals => load_train(site, hidden, options, signals))
    })
  }) catch io.Error(e) {
    return report_error(3, "the output is incomplete: {e}")
  }

  if received is some(signal) { Signals.exit_with_signal(signal) }
  if is_full { 0 } else { 1 }
}
