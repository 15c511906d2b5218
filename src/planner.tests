import random
import ./site { Bin, Car, Conveyor, CropId, GateRating, Spout }
import ./site_file
import ./whereabouts { Trip }

// W1 and W2 both reach each spout. The belts between them make a loop.
const two_lines = `
  {
    "bins": [
      {"name": "W1", "crop": "wheat", "kg": 1, "gate_kg_per_second": 100, "feeds": ["a"]},
      {"name": "W2", "crop": "wheat", "kg": 1, "gate_kg_per_second": 50, "feeds": ["a", "b"]}
    ],
    "conveyors": [
      {"name": "a", "transit_seconds": 5, "feeds": ["b", "east"]},
      {"name": "b", "transit_seconds": 5, "feeds": ["a", "west"]}
    ],
    "spouts": [{"name": "east"}, {"name": "west"}],
    "cars": [
      {"name": "c1", "crop": "wheat", "target_kg": 9000, "limit_kg": 9900},
      {"name": "c2", "crop": "wheat", "target_kg": 9000, "limit_kg": 9900},
      {"name": "c3", "crop": "wheat", "target_kg": 9000, "limit_kg": 9900}
    ]
  }
  `

fn want(car: Int) -> Want { Want { car: CarId(car), bins: [BinId(0), BinId(1)] } }

const under_west = Whereabouts.loose(Trip { spout: SpoutId(1), seconds: 0 })

// Each job, as its car's name and then its route's.
fn planned(text: Str, wants: [Want], unavailable: [Piece] = []) -> List<Text> {
  (yard, _) = site_file.parse(text)
  soils = yard.conveyors.map(conveyor => conveyor.soil)
  most_at_once(yard, soils, wants, Set.of(unavailable), _ => true)
    .map(job => { "{yard.cars[job.car].name}: {yard.route_name(job.route)}" })
}

test "routes that run together share nothing, and the first car gets the quickest" {
  expect planned(two_lines, [want(0), want(1), want(2)])
    == ["c1: W1 > a > east", "c2: W2 > b > west"]
}

test "equipment that's taken is routed around" {
  expect planned(two_lines, [want(0)], [:spout(SpoutId(0))]) == ["c1: W1 > a > b > west"]
  expect planned(two_lines, [want(0)], [:conveyor(ConveyorId(0))]) == ["c1: W2 > b > west"]
  expect planned(two_lines, [want(0)], [:bin(BinId(1)), :conveyor(ConveyorId(0))]).is_empty()
}

test "a part-loaded car comes first, and stays under its spout" {
  started = Want { ..want(2), loaded_kg: 1, whereabouts: under_west }
  expect planned(two_lines, [want(0), started], [:bin(BinId(1))]) == ["c3: W1 > a > b > west"]
}

test "a part-loaded car comes first, even if another would be done sooner" {
  slow = Want { ..want(2), loaded_kg: 1, bins: [BinId(1)] }
  expect planned(two_lines, [want(0), slow], [:spout(SpoutId(1))]) == ["c3: W2 > a > east"]
}

test "a car is only filled from the bins that it allows" {
  expect planned(two_lines, [Want { ..want(0), bins: [BinId(1)] }]) == ["c1: W2 > a > east"]
  expect planned(two_lines, [Want { ..want(0), bins: [] }]).is_empty()
}

test "a slower route is chosen if it saves a longer flush" {
  dusty = two_lines.replace(`"name": "a",`, `"name": "a", "last_crop": "oats",`)
  expect planned(dusty, [want(0)]) == ["c1: W2 > b > west"]
}

test "the quickest route gives way if it would block another" {
  started = Want { ..want(2), loaded_kg: 1, whereabouts: under_west, bins: [BinId(0)] }
  expect planned(two_lines, [want(0), started]) == ["c3: W1 > a > east", "c1: W2 > b > west"]
}

fn coupled(car: Int, spout: Int, seconds: Int = 90) -> Want {
  Want { ..want(car), whereabouts: :coupled(SpoutId(spout), seconds) }
}

// The site, with a track for this car at this spout.
fn with_track(text: Str, spout: Str, car: Str) -> Text {
  text.replace("\"name\": \"{spout}\"", "\"name\": \"{spout}\", \"track\": [\"{car}\"]")
}

test "a coupled car only goes to its own spout, and a loose one only to a spout with no track" {
  west_track = with_track(two_lines, "west", "c1")
  expect planned(west_track, [coupled(0, spout: 1)]) == ["c1: W1 > a > b > west"]
  expect planned(west_track, [coupled(0, spout: 1)], [:spout(SpoutId(1))]).is_empty()
  expect planned(west_track, [want(1), want(2)]) == ["c2: W1 > a > east"]
  expect planned(west_track, [want(1)], [:spout(SpoutId(0))]).is_empty()
}

test "the time to bring a coupled car counts in which would be done soonest" {
  // The loose car takes 90 s to bring, and its route is one belt shorter.
  (seconds, job) = each((74, "c1: W1 > a > b > west"), (76, "c2: W1 > a > east"))
  wants = [coupled(0, spout: 1, seconds: seconds), want(1)]
  expect planned(with_track(two_lines, "west", "c1"), wants, [:bin(BinId(1))]) == [job]
}

// The shortest two routes are W's to west and C's to east, and neither car can use its own.
test "a coupled car that was left out goes first, if that lets another route run" {
  text = `
    {
      "bins": [
        {"name": "W", "crop": "wheat", "kg": 1, "gate_kg_per_second": 9, "feeds": ["leg", "long", "west"]},
        {"name": "C", "crop": "canola", "kg": 1, "gate_kg_per_second": 1, "feeds": ["leg"]}
      ],
      "conveyors": [
        {"name": "leg", "transit_seconds": 5, "feeds": ["east", "west"]},
        {"name": "long", "transit_seconds": 40, "feeds": ["east"]}
      ],
      "spouts": [{"name": "east", "track": ["c1"]}, {"name": "west", "track": ["c2"]}],
      "cars": [
        {"name": "c1", "crop": "wheat", "target_kg": 900, "limit_kg": 990},
        {"name": "c2", "crop": "canola", "target_kg": 900, "limit_kg": 990}
      ]
    }
    `
  wants = [0, 1].map(at => Want { ..coupled(at, spout: at), bins: [BinId(at)] })
  expect planned(text, wants) == ["c2: C > leg > west", "c1: W > long > east"]
}

// For each of 3 bins and then 4 conveyors, whether it feeds each of the conveyors and then 3
// spouts.
data SmallWeb { feeds: [[Bool; 7]; 7], car_bins: [[Bool; 3]; 3] }

fn SmallWeb.site(self) -> Site {
  gate = GateRating { kg_per_second: 10, close_seconds: 0 }
  Site {
    crops: ["wheat"],
    bins: List.filled_by(3, at => Bin { name: "", crop: CropId(0), gate, feeds: @inlets(at) }),
    conveyors: List.filled_by(4, at => Conveyor {
      name: "",
      transit_seconds: 1 + at,
      start_seconds: 1,
      flush_seconds: 1,
      residue_kg: 0,
      soil: :clean,
      feeds: @inlets(3 + at),
    }),
    spouts: List.filled_by(3, at => Spout { name: "", spot_seconds: 10 * at }),
    cars: List.filled(3, Car {
      name: "",
      crop: CropId(0),
      target_kg: 9,
      limit_kg: 9,
      tolerance_kg: 0,
    }),
  }
}

fn SmallWeb.inlets(self, feeder: Int) -> List<Inlet> {
  [0, 1, 2, 3, 4, 5, 6].filter(to => @feeds[feeder][to]).map(to => {
    if to < 4 { Inlet.conveyor(ConveyorId(to)) } else { Inlet.spout(SpoutId(to - 4)) }
  })
}

// The most jobs for the cars from `car` on, by trying every way. Bins are numbered 0 to 2,
// conveyors 3 to 6 and spouts 7 to 9.
fn SmallWeb.most(self, car: Int, used: List<Int>) -> Int {
  if car == 3 { return 0 }
  var best = @most(car + 1, used)
  for bin in 0..3 {
    if @car_bins[car][bin] { best = max(best, @most_through(car, bin, used)) }
  }

  best
}

fn SmallWeb.most_through(self, car: Int, piece: Int, used: List<Int>) -> Int {
  if used.has(piece) { return 0 }
  if piece >= 7 { return 1 + @most(car + 1, used + [piece]) }
  var best = 0
  for to in 0..7 {
    if @feeds[piece][to] { best = max(best, @most_through(car, 3 + to, used + [piece])) }
  }

  best
}

test "a plan has real routes that share nothing, and as many as a full search finds" (
  web: SmallWeb,
) {
  wants = List.filled_by(3, car => Want {
    car: CarId(car),
    bins: [0, 1, 2].filter(bin => web.car_bins[car][bin]).map(bin => BinId(bin)),
  })

  yard = web.site()
  jobs = most_at_once(yard, List.filled(4, Soil.clean), wants, Set(), _ => true)
  expect jobs.size == web.most(0, [])
  check_routes(yard, wants, jobs)
}

// Each of the first few cars is alone on a track, at the spout with its own number.
type TrackCount = Int where 1 <= it <= 3

fn SmallWeb.plan_with_tracks(self, tracks: TrackCount, has_lists: Bool = false) -> List<Job> {
  var yard = @site()
  for at in 0..tracks { yard.spouts[at].track = [CarId(at)] }
  wants = List.filled_by(3, car => Want {
    car: CarId(car),
    whereabouts: if car < tracks { :coupled(SpoutId(car), 10) } else { :loose(none) },
    bins: [0, 1, 2].filter(bin => @car_bins[car][bin]).map(bin => BinId(bin)),
  })

  if has_lists {
    for at, want in wants { yard.cars[at].from_bins = want.bins }
  }

  jobs = most_at_once(yard, List.filled(4, Soil.clean), wants, Set(), _ => true)
  check_routes(yard, wants, jobs)
  jobs
}

test "a plan with tracks has real routes, each to a spout that its car may use" (
  web: SmallWeb,
  tracks: TrackCount,
) {
  for job in web.plan_with_tracks(tracks) {
    (car, spout) = (Int(job.car), Int(job.route.spout))
    expect car == spout or min(car, spout) >= tracks
  }
}

test "if every car can use the same bins, tracks cost no routes" (
  feeds: [[Bool; 7]; 7],
  bins: [Bool; 3],
  tracks: TrackCount,
) {
  web = SmallWeb { feeds, car_bins: [bins; 3] }
  expect web.plan_with_tracks(tracks).size == web.most(0, [])
}

test "a small plan with tracks is searched as hard when its cars name their bins" (seed: Int) {
  var rng = random.new(seed)
  for _ in 0..20 {
    var web = SmallWeb { feeds: [[false; 7]; 7], car_bins: [[false; 3]; 3] }
    for at in 0..49 { web.feeds[at / 7][at % 7] = rng.chance(0.35) }
    for at in 0..9 { web.car_bins[at / 3][at % 3] = rng.chance(0.5) }
    expect web.plan_with_tracks(1, has_lists: true) == web.plan_with_tracks(1)
  }
}

fn check_routes(yard: Site, wants: [Want], jobs: [Job]) {
  pieces = jobs.flat_map(job => job.pieces())
  expect Set.of(pieces).size == pieces.size
  for job in jobs {
    expect wants[Int(job.car)].bins.has(job.route.bin)
    var feeds = copy yard.bins[job.route.bin].feeds
    for conveyor in job.route.conveyors {
      expect feeds.has(:conveyor(conveyor))
      feeds = yard.conveyors[conveyor].feeds
    }

    expect feeds.has(:spout(job.route.spout))
  }
}
