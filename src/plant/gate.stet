// A simulated bin, with its gate and the weigher under it.
import random
import /src/readings { GateState }
import /src/site { Bin, CropId, GateRating, Kg }

pub type Gate {
  pub readonly crop: CropId,
  pub readonly left_kg: Int,
  pub readonly drawn_kg: Int = 0,
  pub readonly rating: GateRating,
  pub readonly is_open: Bool = false,
  pub readonly closing_seconds: Int = 0,  // How much longer it runs on after being told to close.
  usual_kg: Int,                          // Its real flow in a second, which no crew is told.
  lag_seconds: Int,                       // Its real time to close, likewise.
  rng: random.Rng,
}
  claim @left_kg >= 0 and 1 <= @usual_kg <= @rating.kg_per_second
  claim 0 <= @closing_seconds <= @lag_seconds <= @rating.close_seconds
  claim every method { @crop == old @crop and @rating == old @rating }

pub fn Gate.new(bin: Bin, left_kg: Kg, take rng: random.Rng) -> Gate {
  claim result.crop == bin.crop and result.rating == bin.gate and result.state() is :shut

  rating = bin.gate
  usual_kg = (rating.kg_per_second * rng.between(75, 95)).ceil_div(100)
  lag_seconds = rng.between(rating.close_seconds.ceil_div(3), rating.close_seconds)
  Gate { crop: bin.crop, left_kg, rating, usual_kg, lag_seconds, rng }
}

pub fn Gate.state(self) -> GateState {
  if @is_open { :open } else if @closing_seconds > 0 { :closing } else { :shut }
}

// The most that could still come through, if the gate were told to close now.
pub spec fn Gate.run_on_kg(self) -> Int {
  @rating.kg_per_second * if @is_open { @rating.close_seconds } else { @closing_seconds }
}

// The most that could still come through, if it were left as it is for one more second first.
pub spec fn Gate.allowance_kg(self) -> Int {
  @run_on_kg() + if @is_open { @rating.kg_per_second } else { 0 }
}

pub fn Gate.open(edit self) { @is_open = true }

pub fn Gate.close(edit self) {
  claim not @is_open and @run_on_kg() <= (old self).run_on_kg()

  if @is_open { @closing_seconds = @lag_seconds }
  @is_open = false
}

// Lets one second pass, and returns the kilograms that came through.
pub fn Gate.tick(edit self) -> Int {
  claim 0 <= result <= @rating.kg_per_second
  claim @drawn_kg == old @drawn_kg + result and @left_kg == old @left_kg - result
  claim if (old self).state() is :shut { result == 0 }

  // So once a gate is closed, all that it lets by adds up to no more than its run-on.
  claim result + @run_on_kg() <= (old self).allowance_kg() and @is_open == old @is_open

  if @state() is :shut { return 0 }
  if not @is_open { @closing_seconds -= 1 }
  jitter = @usual_kg / 20
  flow = @rng.between(@usual_kg - jitter, min(@usual_kg + jitter, @rating.kg_per_second))
  kg = min(flow, @left_kg)
  @left_kg -= kg
  @drawn_kg += kg
  kg
}
