// How far a running job has got, and what would come of letting it run or of stopping it. It all
// goes by the ratings, so grain that's on its way is counted at its most and its slowest.
import ./outlook { Flow, Outlook }
import ./planner { Job }
import ./readings { Reading }
import ./site { GateRating, Site, Soil }

pub type Progress {
  job: Job,
  at_outset: Outlook,
  latest: Reading? = none,  // There's none until its crew has begun.
  has_opened: Bool = false,
}

// What the car would hold once its job had stopped, and how long from now that would take.
pub data Stop { car_kg: Int, seconds: Int }

pub fn Progress.new(job: Job, at_outset: Outlook) -> Progress { Progress { job, at_outset } }

pub fn Progress.update(edit self, take latest: Reading) {
  if latest.gate is :open { @has_opened = true }
  @latest = latest
}

pub fn Progress.if_left(self, site: Site, seconds_left: Int) -> Outlook {
  (true, some(reading)) = (@has_opened, @latest) else return @at_outset
  gate = @gate(site)
  var seconds = seconds_left - site.transit_seconds(@job.route.conveyors)
  var coming_kg = reading.on_belts_kg()
  if reading.gate is not :open {
    // The gate only opens again once the belts are empty, and if there's time for a pour.
    seconds -= @seconds_to_empty(site, reading)
    if seconds < 1 + gate.close_seconds { seconds = 0 }
    coming_kg += last_flow_kg(gate, reading)
  }

  residue_kg = @residue_kg(site)
  flow = Flow {
    kg_per_second: gate.kg_per_second,
    seconds,
    kept_kg: residue_kg - coming_kg,
    residue_kg,
  }

  Outlook.new(site.cars[@job.car], reading.car_kg, flow)
}

// The crew would stop in the next second. `loaded_kg` is what the car held when the job began.
pub fn Progress.if_stopped(self, site: Site, loaded_kg: Int) -> Stop {
  reading = @latest else return Stop { car_kg: loaded_kg, seconds: 1 }
  seconds = 1 + @seconds_to_empty(site, reading)
  if not @has_opened { return Stop { car_kg: loaded_kg, seconds } }
  coming_kg = reading.on_belts_kg() + last_flow_kg(@gate(site), reading)
  Stop { car_kg: reading.car_kg + max(coming_kg - @residue_kg(site), 0), seconds }
}

// Sets the entries for the job's own conveyors to what they'd hold once it had stopped. A flush
// that hasn't finished is abandoned.
pub fn Progress.leave_belts(self, site: Site, edit soils: List<Soil>, edit held_kg: List<Int>) {
  reading = @latest else return
  var falling_kg = last_flow_kg(@gate(site), reading), soil = Soil.only(site.cars[@job.car].crop)
  for at, id in @job.route.conveyors {
    belt = reading.belts[at]
    soil = if falling_kg > 0 { belt.soil.mixed_with(soil) } else { belt.soil }
    kept_kg = min(belt.held_kg + falling_kg, site.conveyors[id].residue_kg)
    falling_kg += belt.held_kg - kept_kg
    soils[Int(id)] = soil
    held_kg[Int(id)] = kept_kg
  }
}

// What a gate would still let by, if it were told to close in the next second.
fn last_flow_kg(gate: GateRating, reading: Reading) -> Int {
  match reading.gate {
    :open => gate.kg_per_second * (1 + gate.close_seconds)
    :closing => gate.kg_per_second * gate.close_seconds
    :shut => 0
  }
}

// Another crop's residue may be about to be swept onto the next conveyor.
fn Progress.seconds_to_empty(self, site: Site, reading: Reading) -> Int {
  conveyors = @job.route.conveyors
  if reading.gate is not :shut {
    return @gate(site).close_seconds + site.transit_seconds(conveyors)
  }

  for at, belt in reading.belts {
    if belt.is_carrying { return site.transit_seconds(conveyors[at..]) }
    if belt.held_kg > 0 and not belt.soil.is_clean_for(site.cars[@job.car].crop) {
      return site.transit_seconds(conveyors[at + 1..])
    }
  }

  0
}

fn Progress.gate(self, site: Site) -> GateRating { site.bins[@job.route.bin].gate }

fn Progress.residue_kg(self, site: Site) -> Int { site.residue_kg(@job.route.conveyors) }
