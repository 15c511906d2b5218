// The elevator and the train, as the crews know them at the start of the day. Nothing here changes
// later. What they aren't told is in plant/hidden.

pub const seconds_per_day = 86_400

// The upper bound only keeps sums far from overflow. It's a billion tonnes.
pub type Kg = Int where 0 <= it <= 1_000_000_000_000
pub type PositiveKg = Int where 1 <= it <= 1_000_000_000_000
pub type Seconds = Int where 0 <= it <= seconds_per_day
pub type PositiveSeconds = Int where 1 <= it <= seconds_per_day

pub type CropId = index of Site.crops
pub type BinId = index of Site.bins
pub type ConveyorId = index of Site.conveyors
pub type SpoutId = index of Site.spouts
pub type CarId = index of Site.cars

pub data Site {
  crops: List<Text>,
  bins: List<Bin>,
  conveyors: List<Conveyor>,
  spouts: List<Spout>,
  cars: List<Car>,
}

// Somewhere that a bin or a conveyor can send grain.
pub type Inlet = conveyor(ConveyorId) | spout(SpoutId)

// What a gate's maker promises. A real gate is somewhat slower to pour and quicker to close.
pub data GateRating { kg_per_second: PositiveKg, close_seconds: Seconds }

pub data Bin { name: Text, crop: CropId, gate: GateRating, feeds: List<Inlet> }

// Which crops have touched a conveyor since it was last flushed.
pub type Soil = clean | only(CropId) | mixed

pub fn Soil.is_clean_for(self, crop: CropId) -> Bool { self == :clean or self == :only(crop) }

// What's left when the two are put together. One crop never hides another.
pub fn Soil.mixed_with(self, other: Soil) -> Soil {
  claim every crop: CropId {
    result.is_clean_for(crop) == (@is_clean_for(crop) and other.is_clean_for(crop))
  }

  if other == :clean { return self }
  if self == :clean or self == other { other } else { :mixed }
}

// A belt or a lift.
pub data Conveyor {
  name: Text,
  transit_seconds: PositiveSeconds,
  start_seconds: PositiveSeconds,  // The longest that a working motor takes to reach its speed.
  flush_seconds: PositiveSeconds,
  residue_kg: Kg,  // How much grain stays in its pockets and corners until it's flushed.
  soil: Soil,      // Yesterday's dust, which weighs nothing.
  feeds: List<Inlet>,
}

// A loading point, with a track scale under it.
pub data Spout {
  name: Text,
  spot_seconds: Seconds,
  // The string of coupled cars that it loads, front first. With none, it loads the loose cars.
  track: List<CarId>? = none,
}

pub data Car {
  name: Text,
  crop: CropId,
  target_kg: PositiveKg,
  limit_kg: Kg,
  tolerance_kg: Kg,
  // The only bins that it may be loaded from, in the site's order. With none, any of its crop.
  from_bins: List<BinId>? = none,
}

// One way for grain to get from a bin to a spout. The conveyors are in the order that it rides
// them.
pub data Route { bin: BinId, conveyors: List<ConveyorId>, spout: SpoutId }

pub fn Car.is_full(self, loaded_kg: Int) -> Bool { loaded_kg >= @target_kg - @tolerance_kg }

// The bins that this car may be loaded from. A list never lets in another crop.
pub fn Site.bins_of(self, car: Car) -> List<BinId> {
  if car.from_bins is some(listed) { return listed.filter(id => @bins[id].crop == car.crop) }
  var ids = List<BinId>()
  for id: BinId, bin in @bins {
    if bin.crop == car.crop { ids.push(id) }
  }

  ids
}

pub fn Site.route_name(self, route: Route) -> Text {
  var name = copy @bins[route.bin].name
  for conveyor in route.conveyors { name += " > {@conveyors[conveyor].name}" }
  name + " > {@spouts[route.spout].name}"
}

// All that these conveyors can keep until they're flushed.
pub fn Site.residue_kg(self, conveyors: [ConveyorId]) -> Int {
  conveyors.sum(conveyor => Int(@conveyors[conveyor].residue_kg))
}

// How long grain takes to ride over these conveyors.
pub fn Site.transit_seconds(self, conveyors: [ConveyorId]) -> Int {
  conveyors.sum(conveyor => Int(@conveyors[conveyor].transit_seconds))
}
