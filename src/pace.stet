// Holds simulated time to a speed that a person can watch, and listens for Ctrl-C meanwhile.
import sockets

// Simulated seconds in each real one.
pub type Speed = Int where it >= 1

pub type Pace {
  speed: Speed?,  // With none, the day runs as fast as it can.
  began: MonotonicTime,
  pub readonly was_signaled: Bool = false,
}

pub fn Pace.new(speed: Speed?) -> Pace { Pace { speed, began: Clock.monotonic() } }

// Waits until this simulated second is due to end. Once a signal has come, it never waits again.
pub fn Pace.wait_out(edit self, second: Int, signals: sockets.SignalQueue) {
  if @was_signaled { return }
  due = if @speed is some(speed) { @began + 1s * (second + 1) / speed } else { @began }
  @was_signaled = signals.next(wait: max(due - Clock.monotonic(), 0s)) is not none
}
