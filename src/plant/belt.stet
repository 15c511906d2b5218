// A simulated conveyor, which may be a belt or a lift.
import random
import /src/readings { BeltReading }
import /src/site { Conveyor, Seconds, Soil }

// Grain that weighs anything is of some crop.
pub data Grain { kg: Int, soil: Soil } where kg >= 0, kg == 0 or soil != :clean

const no_grain = Grain { kg: 0, soil: :clean }

type Motor = stopped | starting(seconds_left: Int) | running

pub type Belt {
  // A ring, with the grain on each second's length of belt. The cell at `head` falls off next.
  cells: List<Int>,
  head: Int = 0,
  pub readonly moving_kg: Int = 0,
  motor: Motor = :stopped,
  spin_up_seconds: Int,
  breaks_at_second: Seconds?,
  pub readonly residue_kg: Int = 0,
  max_residue_kg: Int,
  pub readonly soil: Soil,
  flush_seconds: Int,
  flush_seconds_left: Int = 0,
}
  claim 0 <= @head < @cells.size
  claim @moving_kg == @cells.sum()
  claim every kg in @cells { kg >= 0 }
  claim 0 <= @residue_kg <= @max_residue_kg
  // A belt is only called clean if it's empty.
  claim @soil != :clean or @moving_kg + @residue_kg == 0

pub fn Belt.new(conveyor: Conveyor, breaks_at_second: Seconds?, edit rng: random.Rng) -> Belt {
  Belt {
    cells: List.filled(conveyor.transit_seconds, 0),
    spin_up_seconds: rng.between(conveyor.start_seconds.ceil_div(2), conveyor.start_seconds),
    breaks_at_second,
    max_residue_kg: conveyor.residue_kg,
    soil: conveyor.soil,
    flush_seconds: conveyor.flush_seconds,
  }
}

pub spec fn Belt.held_kg(self) -> Int { @moving_kg + @residue_kg }
pub fn Belt.is_stopped(self) -> Bool { @motor is :stopped }

pub fn Belt.read(self) -> BeltReading {
  claim result.held_kg == @held_kg() >= 0 and result.soil == @soil

  BeltReading {
    is_running: @motor is :running,
    is_carrying: @moving_kg > 0,
    held_kg: @moving_kg + @residue_kg,
    soil: @soil,
  }
}

pub fn Belt.start(edit self) {
  if @motor is :stopped { @motor = :starting(@spin_up_seconds) }
}

// A flush that hasn't finished is abandoned, and cleans nothing.
pub fn Belt.stop(edit self) {
  @motor = :stopped
  @flush_seconds_left = 0
}

// Turns on the sweeps. They only make headway while the belt is running empty.
pub fn Belt.flush(edit self) { @flush_seconds_left = @flush_seconds }

// Grain that falls on a stopped belt piles up at its tail.
pub fn Belt.receive(edit self, grain: Grain) {
  claim @moving_kg + @residue_kg == old @moving_kg + old @residue_kg + grain.kg
  claim @soil == (old @soil).mixed_with(grain.soil)

  tail = if @head == 0 { @cells.size - 1 } else { @head - 1 }
  @cells[tail] += grain.kg
  @moving_kg += grain.kg
  @soil = @soil.mixed_with(grain.soil)
}

// Lets this second pass, and returns what fell off the end.
pub fn Belt.tick(edit self, second: Int) -> Grain {
  claim @moving_kg + @residue_kg == old @moving_kg + old @residue_kg - result.kg
  claim if (old self).is_stopped() { result.kg == 0 }
  claim result.kg == 0 or result.soil == old @soil
  claim @soil == old @soil or @soil == :clean

  if @breaks_at_second is some(end) and second >= end { @stop() }
  match @motor {
    :stopped => no_grain
    :starting(seconds_left) => {
      @motor = if seconds_left > 1 { :starting(seconds_left - 1) } else { :running }
      no_grain
    }
    :running => if @moving_kg == 0 and @flush_seconds_left > 0 { @sweep() } else { @advance() }
  }
}

fn Belt.advance(edit self) -> Grain {
  kg = replace(edit @cells[@head], 0)
  @moving_kg -= kg
  @head = if @head + 1 == @cells.size { 0 } else { @head + 1 }
  caught_kg = min(kg, @max_residue_kg - @residue_kg)
  @residue_kg += caught_kg
  Grain { kg: kg - caught_kg, soil: @soil }
}

// At the end of a flush the residue falls off, and soils whatever it lands on.
fn Belt.sweep(edit self) -> Grain {
  proved require @moving_kg == 0

  @flush_seconds_left -= 1
  if @flush_seconds_left > 0 { return no_grain }
  Grain { kg: replace(edit @residue_kg, 0), soil: replace(edit @soil, :clean) }
}
