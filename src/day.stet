// Runs the day: a task for each spout's crew, and one that hands out jobs and moves time on.
import tasks
import ./crew
import ./dispatcher { Dispatch, Dispatcher }
import ./ledger { Ledger }
import ./metronome { Beats, Metronome }
import ./plant/simulator { Plant }
import ./site { Site, SpoutId }

pub data Summary { ledger: Ledger, seconds: Int }

// Loads the train on whichever plant the caller provides.
pub fn run(site: Site) -> Summary {
  with Dispatch = Dispatcher.new(site), Metronome = Beats.new(site.spouts.size) {
    tasks.cancel_when(() => oversee(), () => run_crews(site))
    Summary { ledger: Dispatch.snapshot().ledger, seconds: Metronome.count() }
  }
}

// Crews only touch their own equipment, and jobs are only handed out while they all wait. So the
// order in which the tasks run makes no difference to the day.
fn oversee() {
  loop {
    metronome.wait_for_crews()
    Dispatch.hand_out_jobs()
    if Dispatch.is_idle() { return }
    Plant.tick()
    Metronome.beat()
  }
}

// Runs until it's canceled, even if there are no spouts.
fn run_crews(site: Site) {
  tasks.each_index(site.spouts.size, at => crew.work_at(site, SpoutId(at))) catch _ { return }
  _ = tasks.sleep(forever)
}
