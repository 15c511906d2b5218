// Reads a site from JSON, and turns the names in it into ids.
import json { Json }
import ./plant/hidden { Hidden }
import ./site {
  Bin, BinId, Car, CarId, Conveyor, ConveyorId, CropId, GateRating, Inlet, Kg, PositiveKg,
  PositiveSeconds, Seconds, Site, Spout, SpoutId,
}

pub data Invalid { reason: Text }

type Name = Text where is_printable(it), "must be printable, and not blank"

fn is_printable(name: Str) -> Bool {
  not name.is_blank() and not name.chars.any(c => c.is_unsafe_to_print())
}

data SiteFile is Json {
  bins: List<BinEntry>,
  conveyors: List<ConveyorEntry>,
  spouts: List<SpoutEntry>,
  cars: List<CarEntry>,
}

data BinEntry {
  name: Name,
  crop: Name,
  kg: Kg,
  gate_kg_per_second: PositiveKg,
  gate_close_seconds: Seconds = 4,
  feeds: List<Name>,
}

data ConveyorEntry {
  name: Name,
  transit_seconds: PositiveSeconds,
  start_seconds: PositiveSeconds = 10,
  flush_seconds: PositiveSeconds = 120,
  residue_kg: Kg = 0,
  last_crop: Name?,
  breaks_at_second: Seconds?,
  feeds: List<Name>,
}

data SpoutEntry { name: Name, spot_seconds: Seconds = 90, track: List<Name>? }

data CarEntry {
  name: Name,
  crop: Name,
  target_kg: PositiveKg,
  limit_kg: Kg,
  tolerance_kg: Kg = 100,
  from_bins: List<Name>?,
}
  where target_kg <= limit_kg, "has a target_kg above its limit_kg",
    tolerance_kg < target_kg, "needs a tolerance_kg below its target_kg"

pub fn parse(source: [u8]) -> (Site, Hidden) fails Invalid {
  file = json.decode_strict<SiteFile>(source) catch e { fail Invalid { reason: "{e}" } }
  check_unique(file.cars.map(car => car.name))
  check_unique(
    file.bins.map(bin => bin.name)
      + file.conveyors.map(conveyor => conveyor.name)
      + file.spouts.map(spout => spout.name)
  )

  var inlets = Map<Text, Inlet>(), crops = List<Text>()
  for at, conveyor in file.conveyors { inlets[conveyor.name] = :conveyor(ConveyorId(at)) }
  for at, spout in file.spouts { inlets[spout.name] = :spout(SpoutId(at)) }

  bins = file.bins.map(bin => Bin {
    name: bin.name,
    crop: crop_id(edit crops, bin.crop),
    gate: GateRating {
      kg_per_second: bin.gate_kg_per_second,
      close_seconds: bin.gate_close_seconds,
    },
    feeds: find_inlets(inlets, bin.name, bin.feeds),
  })

  conveyors = file.conveyors.map(conveyor => Conveyor {
    name: conveyor.name,
    transit_seconds: conveyor.transit_seconds,
    start_seconds: conveyor.start_seconds,
    flush_seconds: conveyor.flush_seconds,
    residue_kg: conveyor.residue_kg,
    soil: if conveyor.last_crop is some(crop) { :only(crop_id(edit crops, crop)) } else { :clean },
    feeds: find_inlets(inlets, conveyor.name, conveyor.feeds),
  })

  spouts = read_spouts(file)
  var bin_ids = Map<Text, BinId>()
  for at, bin in file.bins { bin_ids[bin.name] = BinId(at) }
  cars = file.cars.map(car => Car {
    name: car.name,
    crop: crop_id(edit crops, car.crop),
    target_kg: car.target_kg,
    limit_kg: car.limit_kg,
    tolerance_kg: car.tolerance_kg,
    from_bins: car.from_bins.map(names => find_bins(bin_ids, car.name, names)),
  })

  hidden = Hidden.new(
    file.bins.map(bin => bin.kg),
    file.conveyors.map(conveyor => conveyor.breaks_at_second),
  )

  site = Site { crops, bins, conveyors, spouts, cars }
  check_listed_crops(site)
  (site, hidden)
}

fn check_listed_crops(site: Site) {
  for car in site.cars {
    listed = car.from_bins else continue
    for id in listed {
      bin = site.bins[id]
      if bin.crop != car.crop {
        crops = "{site.crops[bin.crop]} and not {site.crops[car.crop]}"
        fail Invalid { reason: "{car.name}'s from_bins has {bin.name}, which holds {crops}" }
      }
    }
  }
}

fn read_spouts(file: SiteFile) -> List<Spout> {
  var ids = Map<Text, CarId>(), coupled = Set<CarId>()
  for at, car in file.cars { ids[car.name] = CarId(at) }
  file.spouts.map(spout => Spout {
    name: spout.name,
    spot_seconds: spout.spot_seconds,
    track: spout.track.map(names => names.map(name => {
      id = ids.get(name)
        else fail Invalid { reason: "{spout.name}'s track has {name}, which isn't a car" }
      if not coupled.add(id) {
        fail Invalid { reason: "the car {name} is on a track twice" }
      }

      id
    })),
  })
}

fn check_unique(names: [Name]) {
  var seen = Set<Text>()
  for name in names {
    if not seen.add(name) { fail Invalid { reason: "the name {name} is used twice" } }
  }
}

// Adds the crop to the list if it's new.
fn crop_id(edit crops: List<Text>, name: Str) -> CropId {
  if crops.find_where(crop => crop == name) is some(at) { return CropId(at) }
  crops.push(name)
  CropId(crops.size - 1)
}

fn find_inlets(inlets: Map<Text, Inlet>, feeder: Str, names: [Name]) -> List<Inlet> {
  names.map(name => inlets.get(name)
    else fail Invalid { reason: "{feeder} feeds {name}, which isn't a conveyor or a spout" })
}

fn find_bins(bin_ids: Map<Text, BinId>, car: Str, names: [Name]) -> List<BinId> {
  if names.is_empty() { fail Invalid { reason: "{car}'s from_bins is empty" } }
  var listed = Set<BinId>()
  for name in names {
    id = bin_ids.get(name)
      else fail Invalid { reason: "{car}'s from_bins has {name}, which isn't a bin" }
    if not listed.add(id) {
      fail Invalid { reason: "{car}'s from_bins has {name} twice" }
    }
  }

  listed.keys().sorted_by(id => Int(id))
}
