// Holds simulated time to a speed that a person can watch, and listens for Ctrl-C meanwhile.
import sockets
import unix

// Simulated seconds in each real one.
pub type Speed = Int where it >= 1

pub type Pace {
  speed: Speed?,  // With none, the day runs as fast as it can.
  began: MonotonicTime,
  pub readonly signal: unix.SignalKind? = none,
}

pub fn Pace.new(speed: Speed?) -> Pace { Pace { speed, began: Clock.monotonic() } }

// Waits until this simulated second is due to end. Once a signal has come, it never waits again.
pub fn Pace.wait_out(edit self, second: Int, signals: sockets.SignalQueue) {
  if @signal is not none { return }
  due = if @speed is some(speed) { @began + 1s * (second + 1) / speed } else { @began }
  @signal = signals.next(wait: max(due - Clock.monotonic(), 0s))
}
