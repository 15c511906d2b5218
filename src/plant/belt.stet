// A simulated conveyor, which may be a belt or a lift.
import random
import /src/readings { BeltReading }
import /src/site { Conveyor }

type Motor = stopped | starting(seconds_left: Int) | running

pub type Belt {
  // A ring, with the grain on each second's length of belt. The cell at `head` falls off next.
  cells: List<Int>,
  head: Int = 0,
  moving_kg: Int = 0,
  motor: Motor = :stopped,
  spin_up_seconds: Int,
}
  claim 0 <= @head < @cells.size
  claim @moving_kg == @cells.sum()

pub fn Belt.new(conveyor: Conveyor, edit rng: random.Rng) -> Belt {
  Belt {
    cells: List.filled(conveyor.transit_seconds, 0),
    spin_up_seconds: rng.between(conveyor.start_seconds.ceil_div(2), conveyor.start_seconds),
  }
}

pub fn Belt.held_kg(self) -> Int { @moving_kg }

pub fn Belt.read(self) -> BeltReading {
  BeltReading { is_running: @motor is :running, is_carrying: @moving_kg > 0, held_kg: @held_kg() }
}

pub fn Belt.start(edit self) {
  if @motor is :stopped { @motor = :starting(@spin_up_seconds) }
}

pub fn Belt.stop(edit self) { @motor = :stopped }

// Grain that falls on a stopped belt piles up at its tail.
pub fn Belt.receive(edit self, kg: Int) {
  claim @held_kg() == (old self).held_kg() + kg

  tail = if @head == 0 { @cells.size - 1 } else { @head - 1 }
  @cells[tail] += kg
  @moving_kg += kg
}

// Lets one second pass, and returns the kilograms that fell off the end.
pub fn Belt.tick(edit self) -> Int {
  claim @held_kg() == (old self).held_kg() - result

  match @motor {
    :stopped => 0
    :starting(seconds_left) => {
      @motor = if seconds_left > 1 { :starting(seconds_left - 1) } else { :running }
      0
    }
    :running => @advance()
  }
}

fn Belt.advance(edit self) -> Int {
  kg = replace(edit @cells[@head], 0)
  @moving_kg -= kg
  @head = if @head + 1 == @cells.size { 0 } else { @head + 1 }
  kg
}
