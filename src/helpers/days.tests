// Runs a whole day on the simulator, from the text of a site file.
import ../day { Summary }
import ../plant/simulator { Plant, Simulator }
import ../report
import ../site { seconds_per_day }
import ../site_file

pub data Loading { summary: Summary, log: Text, report: Text }

pub fn load(text: Str, deadline: Int = seconds_per_day, seed: Int = 1) -> Loading {
  (yard, hidden) = site_file.parse(text)
  var log = ""
  summary = with Plant = Simulator.new(yard, hidden, seed) {
    day.run(yard, deadline, (second, entries) => {
      log += report.log_lines(yard, second, entries)
      :carry_on
    })
  }

  Loading { log, report: report.text(yard, summary), summary }
}

// The log and then the report, as --log prints them.
pub fn transcript(text: Str, deadline: Int = seconds_per_day) -> Text {
  loading = load(text, deadline)
  "{loading.log}\n{loading.report}"
}
