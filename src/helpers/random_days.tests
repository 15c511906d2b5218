// Generates days for the inspector, and for the tests of the searches and the site file.
import random
import ../site {
  Bin, BinId, Car, CarId, Conveyor, ConveyorId, CropId, GateRating, Inlet, Kg, Seconds, Site, Spout,
  SpoutId,
}

pub data Day {
  yard: Site,
  bins_kg: List<Kg>,
  breaks_at_seconds: List<Seconds?>,
  seed: Int,
  deadline: Int,
  stop_at: Int?,  // The second of a Ctrl-C.
}

// Bins run dry, conveyors break, and the day may be cut short.
pub fn random_day(edit rng: random.Rng, seed: Int) -> Day {
  yard = random_site(edit rng)
  Day {
    bins_kg: yard.bins.map(_ => Kg(rng.between(0, 8000))),
    breaks_at_seconds: yard.conveyors.map(_ => {
      if rng.chance(0.25) { Seconds(rng.between(0, 200)) } else { none }
    }),
    yard,
    seed,
    deadline: if rng.chance(0.5) { rng.between(0, 300) } else { 86_400 },
    stop_at: if rng.chance(0.2) { rng.between(0, 200) } else { none },
  }
}

// A day on this site, on which no bin runs dry and nothing breaks.
pub fn Day.quiet(take yard: Site, deadline: Int = 86_400, seed: Int = 1) -> Day {
  Day {
    bins_kg: yard.bins.map(_ => Kg(1_000_000_000)),
    breaks_at_seconds: yard.conveyors.map(_ => none),
    yard,
    seed,
    deadline,
    stop_at: none,
  }
}

// No bin runs dry, nothing breaks, and there's all day.
pub fn quiet_day(edit rng: random.Rng, seed: Int) -> Day {
  Day.quiet(random_site(edit rng), seed: seed)
}

// A quiet day that's short, where bringing a car or a flush may take much of it.
pub fn rushed_day(edit rng: random.Rng, seed: Int) -> Day {
  var today = quiet_day(edit rng, seed)
  today.deadline = rng.between(0, 300)
  for edit spout in today.yard.spouts { spout.spot_seconds = rng.between(0, 150) }
  for edit conveyor in today.yard.conveyors {
    if rng.chance(0.3) { conveyor.flush_seconds = rng.between(1, 150) }
  }

  today
}

// One crop, many ways to load it, and gates that differ widely. The day may be too short.
pub fn uneven_day(edit rng: random.Rng, seed: Int) -> Day {
  var today = if rng.chance(0.3) { random_day(edit rng, seed) } else { quiet_day(edit rng, seed) }
  today.deadline = if rng.chance(0.7) { rng.between(20, 400) } else { 86_400 }
  edit yard = today.yard
  yard.spouts.push(Spout { name: "spout-extra", spot_seconds: rng.between(0, 60) })
  yard.cars.truncate(rng.between(1, 5))
  for edit car in yard.cars { car.crop = CropId(0) }
  for edit bin in yard.bins {
    bin.crop = CropId(0)
    bin.gate.kg_per_second = rng.between(1, 5) * rng.between(1, 12)
    bin.feeds = random_inlets(edit rng, yard.conveyors.size, yard.spouts.size, spout_chance: 0.25)
  }

  today
}

// Two crops, and several bins to each conveyor. The quickest route often blocks another, and the
// day may be too short for some of the flushes.
pub fn crowded_day(edit rng: random.Rng, seed: Int) -> Day {
  var today = quiet_day(edit rng, seed)
  if rng.chance(0.6) { today.deadline = rng.between(20, 300) }
  edit yard = today.yard
  spout_count = rng.between(2, 3)
  yard.spouts = List.filled_by(spout_count, at => Spout {
    name: "spout-{at}",
    spot_seconds: rng.between(0, 40),
  })

  conveyor_count = rng.between(3, 5)
  yard.conveyors = List.filled_by(conveyor_count, at => Conveyor {
    ..random_conveyor(edit rng, at, conveyor_count, spout_count),
    flush_seconds: rng.between(1, 300),
    feeds: random_inlets(edit rng, at, spout_count, spout_chance: 0.4),
  })

  yard.bins = List.filled_by(rng.between(3, 8), at => Bin {
    name: "bin-{at}",
    crop: CropId(rng.below(2)),
    gate: GateRating { kg_per_second: rng.between(5, 60), close_seconds: rng.between(0, 6) },
    feeds: random_inlets(edit rng, conveyor_count, spouts: 0, spout_chance: 0),
  })

  yard.cars.truncate(4)
  for edit car in yard.cars { car.crop = CropId(rng.below(2)) }
  today.bins_kg = today.yard.bins.map(_ => Kg(1_000_000_000))
  today.breaks_at_seconds = List.filled(conveyor_count, none)
  today
}

// A crowded day on which bins run dry just short of a car's target, so that it's topped up over
// conveyors that may be empty.
pub fn top_up_day(edit rng: random.Rng, seed: Int) -> Day {
  var today = crowded_day(edit rng, seed)
  today.deadline = if rng.chance(0.3) { rng.between(100, 600) } else { 86_400 }
  for edit kg in today.bins_kg {
    if rng.chance(0.5) {
      kg = today.yard.cars[rng.below(today.yard.cars.size)].target_kg
    }
  }

  today
}

// A random, rushed or uneven day, with tracks. More of its routes reach a spout, since most cars
// have only one.
pub fn coupled_day(edit rng: random.Rng, seed: Int) -> Day {
  var today = match rng.below(3) {
    0 => random_day(edit rng, seed)
    1 => rushed_day(edit rng, seed)
    else => uneven_day(edit rng, seed)
  }

  spout_count = today.yard.spouts.size
  for edit conveyor in today.yard.conveyors {
    conveyor.feeds.push_unique(:spout(SpoutId(rng.below(spout_count))))
  }

  today.with_tracks(edit rng)
}

// A day with tracks, on which conveyors often fail before the car has come.
pub fn interrupted_day(edit rng: random.Rng, seed: Int) -> Day {
  coupled_day(edit rng, seed).with_early_breakdowns(edit rng, longest: 400)
}

// A day of loose cars, likewise.
pub fn interrupted_loose_day(edit rng: random.Rng, seed: Int) -> Day {
  crowded_day(edit rng, seed).with_early_breakdowns(edit rng, longest: 150)
}

fn Day.with_early_breakdowns(take self, edit rng: random.Rng, longest: Int) -> Day {
  @deadline = rng.between(40, longest)
  for edit spout in @yard.spouts { spout.spot_seconds = rng.between(20, 60) }
  for edit second in @breaks_at_seconds {
    if rng.chance(0.5) { second = Seconds(rng.between(0, 40)) }
  }

  self
}

// Most spouts get a track, which may be empty, and most cars are coupled, in any order.
pub fn Day.with_tracks(take self, edit rng: random.Rng) -> Day {
  for edit spout in @yard.spouts {
    if rng.chance(0.75) { spout.track = List<CarId>() }
  }

  for at in 0..@yard.cars.size {
    spout_at = rng.below(@yard.spouts.size)
    if edit @yard.spouts[spout_at].track is some(track) and rng.chance(0.9) {
      track.insert(rng.between(0, track.size), CarId(at))
    }
  }

  self
}

// Any of those days, with or without tracks, on which most cars name their bins.
pub fn listed_day(edit rng: random.Rng, seed: Int) -> Day {
  today = match rng.below(4) {
    0 => random_day(edit rng, seed)
    1 => rushed_day(edit rng, seed)
    2 => uneven_day(edit rng, seed)
    else => coupled_day(edit rng, seed)
  }

  today.with_lists(edit rng)
}

// Most cars get a list of some bins of their crop.
pub fn Day.with_lists(take self, edit rng: random.Rng) -> Day {
  for edit car in @yard.cars {
    var listed = List<BinId>()
    for id: BinId, bin in @yard.bins {
      if rng.chance(0.5) and bin.crop == car.crop { listed.push(id) }
    }

    if not listed.is_empty() and rng.chance(0.8) { car.from_bins = listed }
  }

  self
}

// Two wheat cars, and a fast line and a slow one that do just what they're rated to. The simulator
// can't vary such small figures. The first car is the smaller, so it gets the fast line.
pub fn exact_day(edit rng: random.Rng, seed: Int) -> Day {
  yard = Site {
    crops: ["wheat"],
    bins: List.filled_by(2, at => Bin {
      name: "bin-{at}",
      crop: CropId(0),
      gate: GateRating {
        kg_per_second: if at == 0 { rng.between(2, 3) } else { 1 },
        close_seconds: rng.between(0, 1),
      },
      feeds: [:conveyor(ConveyorId(at))],
    }),
    conveyors: List.filled_by(2, at => Conveyor {
      name: "belt-{at}",
      transit_seconds: rng.between(1, 20),
      start_seconds: 1,
      flush_seconds: 1,
      residue_kg: 0,
      soil: :clean,
      feeds: [:spout(SpoutId(at))],
    }),
    spouts: List.filled_by(2, at => Spout { name: "spout-{at}", spot_seconds: rng.between(0, 20) }),
    cars: List.filled_by(2, at => Car {
      name: "car-{at}",
      crop: CropId(0),
      target_kg: if at == 0 { 78 } else { rng.between(79, 200) },
      limit_kg: 300,
      tolerance_kg: if at == 0 { 0 } else { rng.between(0, 5) },
    }),
  }

  Day {
    yard,
    bins_kg: [999, 999],
    breaks_at_seconds: [none, none],
    seed,
    deadline: rng.between(45, 200),
    stop_at: none,
  }
}

// A small, crowded elevator, with loops, dead ends and tight limits.
fn random_site(edit rng: random.Rng) -> Site {
  conveyor_count = rng.between(0, 7)
  spout_count = rng.between(1, 3)
  Site {
    crops: ["wheat", "canola", "oats"],
    bins: List.filled_by(rng.between(1, 6), at => Bin {
      name: "bin-{at}",
      crop: CropId(rng.below(3)),
      gate: GateRating { kg_per_second: rng.between(1, 120), close_seconds: rng.between(0, 6) },
      feeds: random_inlets(edit rng, conveyor_count, spout_count, spout_chance: 0.05),
    }),
    conveyors: List.filled_by(conveyor_count, at => {
      random_conveyor(edit rng, at, conveyor_count, spout_count)
    }),
    spouts: List.filled_by(spout_count, at => Spout {
      name: "spout-{at}",
      spot_seconds: rng.between(0, 20),
    }),
    cars: List.filled_by(rng.between(1, 8), at => {
      target_kg = rng.between(50, 3000)
      Car {
        name: "car-{at}",
        crop: CropId(rng.below(3)),
        target_kg,
        limit_kg: target_kg + if rng.chance(0.3) { 0 } else { rng.between(0, 1200) },
        tolerance_kg: rng.between(0, 49),
      }
    }),
  }
}

fn random_conveyor(edit rng: random.Rng, at: Int, conveyors: Int, spouts: Int) -> Conveyor {
  Conveyor {
    name: "belt-{at}",
    transit_seconds: rng.between(1, if rng.chance(0.15) { 150 } else { 12 }),
    start_seconds: rng.between(1, 5),
    flush_seconds: rng.between(1, 20),
    residue_kg: if rng.chance(0.3) { 0 } else { rng.between(1, 150) },
    soil: if rng.chance(0.3) { :only(CropId(rng.below(3))) } else { :clean },
    feeds: random_inlets(edit rng, conveyors, spouts, spout_chance: 0.25),
  }
}

fn random_inlets(
  edit rng: random.Rng,
  conveyors: Int,
  spouts: Int,
  spout_chance: F64,
) -> List<Inlet> {
  var inlets = List<Inlet>()
  for at in 0..conveyors {
    if rng.chance(0.35) { inlets.push(:conveyor(ConveyorId(at))) }
  }

  for at in 0..spouts {
    if rng.chance(spout_chance) { inlets.push(:spout(SpoutId(at))) }
  }

  inlets
}

// The day's site, as a user would write it.
pub fn Day.site_file(self) -> Text {
  bins = List.filled_by(@yard.bins.size, at => {
    bin = @yard.bins[at]
    """
      \{"name": "{bin.name}", "crop": "{@yard.crops[bin.crop]}", "kg": {@bins_kg[at]},
       "gate_kg_per_second": {bin.gate.kg_per_second},
       "gate_close_seconds": {bin.gate.close_seconds}, "feeds": [{@names_of(bin.feeds)}]}
      """
  })

  conveyors = List.filled_by(@yard.conveyors.size, at => {
    belt = @yard.conveyors[at]
    dust = if belt.soil is :only(crop) { "\"{@yard.crops[crop]}\"" } else { "null" }
    end = if @breaks_at_seconds[at] is some(second) { "{second}" } else { "null" }
    """
      \{"name": "{belt.name}", "transit_seconds": {belt.transit_seconds},
       "start_seconds": {belt.start_seconds}, "flush_seconds": {belt.flush_seconds},
       "residue_kg": {belt.residue_kg}, "last_crop": {dust}, "breaks_at_second": {end},
       "feeds": [{@names_of(belt.feeds)}]}
      """
  })

  spouts = @yard.spouts.map(spout => {
    names = spout.track.map(cars => cars.map(id => "\"{@yard.cars[id].name}\"").join(", "))
    track = if names is some(list) { ", \"track\": [{list}]" } else { "" }
    """
      \{"name": "{spout.name}", "spot_seconds": {spout.spot_seconds}{track}}
      """
  })

  cars = @yard.cars.map(car => {
    // They're written backward, since their order means nothing.
    names = car.from_bins.map(ids => ids.reversed().map(id => "\"{@yard.bins[id].name}\""))
    from_bins = if names is some(list) { ", \"from_bins\": [{list.join(", ")}]" } else { "" }
    """
      \{"name": "{car.name}", "crop": "{@yard.crops[car.crop]}", "target_kg": {car.target_kg},
       "limit_kg": {car.limit_kg}, "tolerance_kg": {car.tolerance_kg}{from_bins}}
      """
  })

  """
    \{"bins": [{bins.join(",")}], "conveyors": [{conveyors.join(",")}],
     "spouts": [{spouts.join(",")}], "cars": [{cars.join(",")}]}
    """
}

fn Day.names_of(self, inlets: [Inlet]) -> Text {
  names = inlets.map(inlet => match inlet {
    :conveyor(id) => "\"{@yard.conveyors[id].name}\""
    :spout(id) => "\"{@yard.spouts[id].name}\""
  })

  names.join(", ")
}
