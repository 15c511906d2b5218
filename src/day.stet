// Runs the day: a task for each spout's crew, and one that hands out jobs and moves time on.
import tasks
import ./crew
import ./dispatcher { Dispatch, Dispatcher, Shortfall }
import ./ledger { Ledger }
import ./metronome { Beats, Metronome }
import ./plant/simulator { Plant }
import ./site { CarId, Site, SpoutId }

pub data Summary {
  ledger: Ledger,
  shortfalls: List<Shortfall?>,  // by car, and none for one that's full
  seconds: Int,
}

// Loads the train on whichever plant the caller provides. The deadline is in seconds.
pub fn run(site: Site, deadline: Int) -> Summary {
  with Dispatch = Dispatcher.new(site), Metronome = Beats.new(site.spouts.size) {
    tasks.cancel_when(() => oversee(deadline), () => run_crews(site, deadline))
    office = Dispatch.snapshot()
    shortfalls = List.filled_by(site.cars.size, at => office.shortfall(CarId(at)))
    Summary { ledger: office.ledger, shortfalls, seconds: Metronome.count() }
  }
}

// Crews only touch their own equipment, and jobs are only handed out while they all wait. So the
// order in which the tasks run makes no difference to the day.
fn oversee(deadline: Int) {
  loop {
    metronome.wait_for_crews()
    if Metronome.count() < deadline { Dispatch.hand_out_jobs() }
    if Dispatch.is_idle() { return }
    Plant.tick()
    Metronome.beat()
  }
}

// Runs until it's canceled, even if there are no spouts.
fn run_crews(site: Site, deadline: Int) {
  tasks.each_index(site.spouts.size, at => crew.work_at(site, SpoutId(at), deadline)) catch _ {
    return
  }

  _ = tasks.sleep(forever)
}
