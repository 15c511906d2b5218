// Runs the day: a task for each spout's crew, and one that hands out jobs and moves time on.
import tasks
import ./crew
import ./dispatcher { Dispatch, Dispatcher }
import ./journal { Entry, Journal, Notebook }
import ./ledger { Ledger }
import ./metronome { Beats, Metronome }
import ./plant/simulator { Plant }
import ./shortfall { Shortfall }
import ./site { CarId, Site, SpoutId }

pub data Summary {
  ledger: Ledger,
  shortfalls: List<Shortfall?>,  // by car, and none for one that's full
  seconds: Int,
}

pub type Order = carry_on | call_off

// Loads the train on whichever plant the caller provides. The deadline is in seconds. At the end of
// each second, `each_second` is told which it was and what happened in it.
pub fn run<E>(
  site: Site,
  deadline: Int,
  each_second: fn(Int, [Entry]) -> Order fails E,
) -> Summary {
  with Dispatch = Dispatcher.new(site),
      Metronome = Beats.new(site.spouts.size),
      Journal = Notebook.new() {
    tasks.cancel_when(() => oversee(deadline, each_second), () => run_crews(site, deadline))
    office = Dispatch.snapshot()
    shortfalls = List.filled_by(site.cars.size, at => office.shortfall(CarId(at)))
    Summary { ledger: office.ledger, shortfalls, seconds: Metronome.count() }
  }
}

// Crews only touch their own equipment, and jobs are only handed out while they all wait. So the
// order in which the tasks run makes no difference to the day.
fn oversee<E>(deadline: Int, each_second: fn(Int, [Entry]) -> Order fails E) {
  // The plant moves on one second for each beat, and only once the crews are waiting for it.
  claim before Plant.tick() {
    Plant.tick.calls.size == Metronome.beat.calls.size
      and metronome.wait_for_crews returned _
      and after Metronome.beat() returned _ { metronome.wait_for_crews returned _ }
  }

  loop {
    metronome.wait_for_crews()
    if each_second(Metronome.count(), Journal.take_entries()) is :call_off { Dispatch.call_off() }
    seconds_left = deadline - Metronome.count()
    if seconds_left > 0 { Dispatch.hand_out_jobs(seconds_left) }
    if Dispatch.is_idle() { return }
    Plant.tick()
    Metronome.beat()
  }
}

// Runs until it's canceled, even if there are no spouts.
fn run_crews(site: Site, deadline: Int) {
  tasks.each_index(site.spouts.size, at => crew.work_at(site, SpoutId(at), deadline)) catch _ {
    return
  }

  _ = tasks.sleep(forever)
}
