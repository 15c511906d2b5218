// Runs a day past the inspector, and then goes back over it. This is the way in to this folder,
// which has no tests of its own. Nothing in it calls any of the controller's rules, so a slip in
// one of those can't hide itself.
//
// inspector        checks each command as it's given, and keeps the books
// scene, stints    what it knows of each second, and of each job
// route_model      which routes there are, and the room and the time that each needs
// forecasts        what a route would give a car by the deadline
// choices          checks each job's route and each move, with the help of usual_routes
// order            checks what each track did
// rehearsal        tries a route on a copy of the plant
// expected_report  checks the printed report, with the help of reasons
import ../day { Summary }
import ../helpers/random_days { Day }
import ../plant/simulator { Plant }
import ../report
import ../site { BinId, CarId }
import ./choices
import ./expected_report
import ./inspector { Inspector, is_at_standstill }
import ./order
import ./rehearsal
import ./route_model { routes_to, smallest_pour_kg }
import ./stints { Stint }

pub data Audited { report: Text, short_count: Int, stints: List<Stint> }

// Returns the day's report and its jobs, once they've passed every check.
pub fn audit(today: Day) -> Audited {
  var books = Inspector.new(today)
  summary = with Plant = edit books {
    day.run(today.yard, today.deadline, (second, entries) => {
      Plant.hear(entries)
      if second == today.stop_at { :call_off } else { :carry_on }
    })
  }

  expect summary.seconds <= today.deadline
  check_ledger(summary, books)
  check_cars(today, summary, books)
  check_shut_down(today, books)

  jobs = books.stints.map(stint => stint.with_ending(today.yard, books.now.log))
  for job in jobs { job.check_pours(today, books.now.log) }
  check_hand_outs(today, books, jobs)
  check_logged_faults(today, books)
  check_no_time_was_left(today, summary, books)

  text = report.text(today.yard, summary)
  expected_report.check(text, books)
  Audited { report: text, short_count: books.now.short_count(), stints: jobs }
}

fn check_ledger(summary: Summary, books: Inspector) {
  expect summary.ledger.loads == books.sources
  expect summary.ledger.drawn_kg == books.drawn_kg
  expect summary.ledger.flushed_kg == books.flushed_kg
  expect summary.ledger.held_kg == books.now.held_kg
}

fn check_cars(today: Day, summary: Summary, books: Inspector) {
  for at, car in today.yard.cars {
    expect (summary.shortfalls[at] is not none) == books.now.is_short(CarId(at))
    expect books.plant.car_soils[at]
      == if books.now.cars_kg[at] == 0 { :clean } else { :only(car.crop) }
    if summary.shortfalls[at] is some(:bins_dry) {
      for bin_at, bin in today.yard.bins {
        if car.from_bins is some(listed) and not listed.has(BinId(bin_at)) { continue }
        if bin.crop == car.crop { expect books.drawn_kg[bin_at] == today.bins_kg[bin_at] }
      }
    }

    if today.deadline == 86_400 { expect summary.shortfalls[at] is not some(:out_of_time) }
  }
}

fn check_shut_down(today: Day, books: Inspector) {
  can_break = today.breaks_at_seconds.any(second => second is not none)
  for route in books.routes {
    seen = books.plant.read(route)
    expect is_at_standstill(seen)

    // Only a breakdown may leave a car's grain on its way.
    if seen.aim is :car and not can_break { expect not seen.belts.any(belt => belt.is_carrying) }
  }
}

// Jobs are handed out at the start and whenever one ends, until the deadline or Ctrl-C.
fn check_hand_outs(today: Day, books: Inspector, jobs: [Stint]) {
  hand_outs = books.hand_outs.filter(hand_out => {
    second = hand_out.now.second
    (second == 0 or jobs.any(job => job.ended_at == second))
      and second < (today.stop_at else today.deadline)
  })

  choices.check(today.yard, hand_outs, jobs, today.stop_at)
  for hand_out in hand_outs { order.check(hand_out.now, jobs, books.now.log) }
}

// The reasons for short cars rest on these lines of the log.
fn check_logged_faults(today: Day, books: Inspector) {
  for at, bin in today.yard.bins {
    if books.now.has_logged("{bin.name} is dry") { expect books.drawn_kg[at] == today.bins_kg[at] }
  }

  for at, conveyor in today.yard.conveyors {
    if books.now.has_logged("{conveyor.name} has failed") {
      expect today.breaks_at_seconds[at] is some(second) and second < books.now.second
    }
  }
}

// No route that has room could still deliver to a car that's said to be out of time.
fn check_no_time_was_left(today: Day, summary: Summary, books: Inspector) {
  for id: CarId, car in today.yard.cars {
    if summary.shortfalls[Int(id)] is not some(:out_of_time) or books.now.is_passed(id) { continue }
    for route in routes_to(books.now, id) {
      has_room = books.now.cars_kg[Int(id)] + smallest_pour_kg(today.yard, route) <= car.limit_kg
      expect not (has_room and rehearsal.delivers(books.plant, today, route, id))
    }
  }
}
