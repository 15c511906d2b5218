// Keeps the tasks in step with simulated time. A second passes only once every crew is waiting for
// it, so a busy machine can't make a crew late for a cutoff.
import tasks

pub shared port Metronome = Beats { join_waiting, is_everyone_waiting, beat, count }

pub type Beats { crew_count: Int, waiting: Int = 0, beat_count: Int = 0 }

// The task was canceled, because another one failed.
pub data Canceled {}

const everyone_waiting = tasks.Notify.new()
const second_passed = tasks.Notify.new()

pub fn Beats.new(crew_count: Int) -> Beats { Beats { crew_count } }

fn Beats.join_waiting(edit self) {
  @waiting += 1
  if @is_everyone_waiting() { everyone_waiting.wake_all() }
}

fn Beats.is_everyone_waiting(self) -> Bool { @waiting == @crew_count }

fn Beats.beat(edit self) {
  @waiting = 0
  @beat_count += 1
  second_passed.wake_all()
}

fn Beats.count(self) -> Int { @beat_count }

// A crew calls this when it has done all that it can in this second.
pub fn wait_a_second() {
  // It consents to one second passing, and no more.
  claim Metronome.join_waiting.calls.size <= 1

  seen = Metronome.count()
  Metronome.join_waiting()
  if not second_passed.wait_until(() => Metronome.count() > seen) { fail Canceled {} }
}

// Once this returns, no crew runs until the next `Metronome.beat`.
pub fn wait_for_crews() {
  claim if succeeds { last Metronome.is_everyone_waiting() returned true }

  if not everyone_waiting.wait_until(() => Metronome.is_everyone_waiting()) { fail Canceled {} }
}
