// Chooses routes that can run together, from the equipment that's free.
import graph
import ./site { BinId, CarId, ConveyorId, Inlet, Route, Site, Soil, SpoutId, seconds_per_day }
import ./whereabouts { Whereabouts }

// A car, and the route that's to fill it.
pub data Job { car: CarId, route: Route }

// A car that needs grain.
pub data Want {
  car: CarId,
  loaded_kg: Int = 0,
  whereabouts: Whereabouts = :loose(none),
  bins: List<BinId>,  // The bins that it may be filled from.
}

// Something that only one job can have at a time.
pub type Piece = car(CarId) | bin(BinId) | conveyor(ConveyorId) | spout(SpoutId)

pub fn Job.pieces(self) -> List<Piece> {
  [Piece.car(@car), :bin(@route.bin), :spout(@route.spout)]
    + @route.conveyors.map(conveyor => Piece.conveyor(conveyor))
}

// Up to this many cars can each be tried first in a plan without making it slow.
const many_openings = 50

// Returns as many jobs as can run together, less any that has no time. With coupled cars it may
// find fewer. If cars have had to make way for each other, a job's route may not be the quickest
// that the others leave free. `soils` has an entry for each conveyor.
pub fn most_at_once(
  site: Site,
  soils: [Soil],
  wants: [Want],
  unavailable: Set<Piece>,
  has_time: fn(Job) -> Bool,
) -> List<Job> {
  // A quick route may cut across two others, so taking the best each time can leave a spout idle.
  var best = filled_out([], site, soils, wants, unavailable, has_time)
  flow = Web
    .new(site, wants, unavailable, id => wants.any(want => want.may_use(site, id)))
    .most_jobs(site, wants)
  if flow.all(job => is_allowed(site, wants, job)) {
    most = flow.filter(has_time)
    return if most.size > best.size { in_turn(most, site, soils, wants, unavailable) } else { best }
  }

  // The flow has led a car to a spout that it can't use, so it only shows how many jobs might fit.
  // Begin with what can be kept of it, or else let a car that was left out go first.
  if best.size == flow.size { return best }
  web = Web.new(site, wants, unavailable, id => site.spouts[id].track is none)
  var left_out = wants.filter(want => not best.any(job => job.car == want.car))

  // Each opening costs a whole plan, and lists can leave a thousand loose cars out. Of those, only
  // the flow's are then tried.
  if left_out.size > many_openings {
    left_out.retain(want => {
      is_one_of_many = want.whereabouts is :loose(_) and site.cars[want.car].from_bins is not none
      not is_one_of_many or flow.any(job => job.car == want.car)
    })
  }

  kept = with_cars_swapped(site, wants, flow).filter(has_time)
  var openings: List<List<Job>> = [in_turn(kept, site, soils, wants, unavailable)]
  for offer in left_out.filter_map(want => web.quickest(site, soils, want)) {
    if has_time(offer.job) { openings.push([offer.job]) }
  }

  for opening in openings {
    jobs = filled_out(opening, site, soils, wants, unavailable, has_time)
    if jobs.size > best.size { best = jobs }
    if best.size == flow.size { break }
  }

  best
}

// These jobs, and then as many more as fit, one at a time.
fn filled_out(
  take jobs: List<Job>,
  site: Site,
  soils: [Soil],
  wants: [Want],
  unavailable: Set<Piece>,
  has_time: fn(Job) -> Bool,
) -> List<Job> {
  var taken = copy unavailable
  for job in jobs { taken.extend(job.pieces()) }
  jobs + one_at_a_time(site, soils, wants, taken, has_time, (job, _) => job)
}

// A flow's jobs, in the order that their cars would choose among the routes that it leaves free.
fn in_turn(
  jobs: [Job],
  site: Site,
  soils: [Soil],
  wants: [Want],
  unavailable: Set<Piece>,
) -> List<Job> {
  taken = unavailable.union(Set.of(jobs.flat_map(job => job.pieces())))
  turns = wants.filter_map(want => {
    job = try jobs.first_where(job => job.car == want.car)
    offer = quickest(site, soils, want, taken.difference(Set.of(job.pieces())))
      else panic("the job's own route is free")
    Offer { ..offer, job }
  })

  turns.sorted_by(offer => offer.turn()).map(offer => offer.job)
}

// The car's quickest free route, which is the one that it has unless another is quicker.
pub fn quickest_route(
  site: Site,
  soils: [Soil],
  want: Want,
  planned: Job,
  unavailable: Set<Piece>,
) -> Route? {
  offer = try quickest(site, soils, want, unavailable)
  planned_seconds = planned.pieces().sum(piece => seconds_for(site, soils, want, piece))
  if offer.seconds < planned_seconds { offer.job.route } else { planned.route }
}

fn quickest(site: Site, soils: [Soil], want: Want, unavailable: Set<Piece>) -> Offer? {
  web = Web.new(site, [want], unavailable, id => site.spouts[id].track is none)
  web.quickest(site, soils, want)
}

fn Want.may_use(self, site: Site, spout: SpoutId) -> Bool { @whereabouts.may_use(site, spout) }

fn Want.can_take(self, site: Site, route: Route) -> Bool {
  @may_use(site, route.spout) and @bins.has(route.bin)
}

fn is_allowed(site: Site, wants: [Want], job: Job) -> Bool {
  wants.any(want => want.car == job.car and want.can_take(site, job.route))
}

// Gives each route that its car can't take to one that can, or else drops it.
fn with_cars_swapped(site: Site, wants: [Want], flow: [Job]) -> List<Job> {
  var jobs = flow.filter(job => is_allowed(site, wants, job))
  for Job { route, .. } in flow.filter(job => not is_allowed(site, wants, job)) {
    free =
      wants.filter(want => want.can_take(site, route) and not jobs.any(job => job.car == want.car))
    want = free.min_by(want => want.loaded_kg == 0) else continue
    jobs.push(Job { car: want.car, route })
  }

  jobs
}

// Gives out one job after another, until no more fit. Part-loaded cars come first, and then
// whichever would be done soonest. A tie goes to the earlier of `wants`. Once it's a car's turn,
// `reroute` may give it another route, of the pieces that aren't in the set.
pub fn one_at_a_time(
  site: Site,
  soils: [Soil],
  wants: [Want],
  take unavailable: Set<Piece>,
  has_time: fn(Job) -> Bool,
  reroute: fn(Job, Set<Piece>) -> Job,
) -> List<Job> {
  var jobs = List<Job>()
  loop {
    web = Web.new(site, wants, unavailable, id => site.spouts[id].track is none)
    offers =
      wants.filter_map(want => web.quickest(site, soils, want)).filter(offer => has_time(offer.job))
    best = offers.min_by(offer => offer.turn()) else return jobs
    job = reroute(best.job, unavailable)
    unavailable.extend(job.pieces())
    jobs.push(job)
  }
}

data Offer { job: Job, is_new_car: Bool, seconds: Int }

// The least goes first.
fn Offer.turn(self) -> (Bool, Int) { (@is_new_car, @seconds) }

// The free pieces as a network, in which a job is a path from a car through its bin and conveyors
// to a spout. Piece number n is edge number n, from the node entry(n) to the node exit(n). The
// edges after those join the pieces up.
type Web { pieces: List<Piece>, numbers: Map<Piece, Int>, network: graph.Network }

const source = 0
const sink = 1

fn entry(number: Int) -> Int { 2 * number + 2 }
fn exit(number: Int) -> Int { 2 * number + 3 }

// `is_outlet` says which spouts lead on to the sink.
fn Web.new(
  site: Site,
  wants: [Want],
  unavailable: Set<Piece>,
  is_outlet: fn(SpoutId) -> Bool,
) -> Web {
  var links = Map<Piece, List<Piece>>()
  for want in wants { links[:car(want.car)] = want.bins.map(bin => Piece.bin(bin)) }
  for id: BinId, bin in site.bins { links[:bin(id)] = as_pieces(bin.feeds) }
  for id: ConveyorId, conveyor in site.conveyors {
    links[:conveyor(id)] = as_pieces(conveyor.feeds)
  }

  for id: SpoutId, _ in site.spouts { links[:spout(id)] = [] }

  pieces = links.keys().filter(piece => not unavailable.has(piece))
  var numbers = Map<Piece, Int>(), edges = List<(Int, Int)>()
  for number, piece in pieces {
    numbers[piece] = number
    edges.push((entry(number), exit(number)))
  }

  for number, piece in pieces {
    if piece is :car(_) { edges.push((source, entry(number))) }
    if piece is :spout(id) and is_outlet(id) { edges.push((exit(number), sink)) }
    for next in links[piece] {
      if numbers.get(next) is some(to) { edges.push((exit(number), entry(to))) }
    }
  }

  network =
    graph.Network.from_edges(entry(pieces.size), edges) else panic("each edge has its nodes")
  Web { pieces, numbers, network }
}

fn as_pieces(inlets: [Inlet]) -> List<Piece> {
  inlets.map(inlet => match inlet {
    :conveyor(id) => Piece.conveyor(id)
    :spout(id) => Piece.spout(id)
  })
}

// A cost for each edge, given one for each piece.
fn Web.costs(self, seconds: fn(Piece) -> Int) -> List<u32> {
  var costs = @pieces.map(piece => u32(seconds(piece)))
  costs.grow_to(@network.edge_count, 0)
  costs
}

fn Web.quickest(self, site: Site, soils: [Soil], want: Want) -> Offer? {
  from = entry(try @numbers.get(:car(want.car)))
  to = match want.whereabouts {
    :loose(_) => sink
    :coupled(spout, _) => exit(try @numbers.get(:spout(spout)))
  }

  costs = @costs(piece => seconds_for(site, soils, want, piece))
  path = try @network.shortest_path(from, to, costs)
  Offer { job: @job_along(path.edges), is_new_car: want.loaded_kg == 0, seconds: path.cost }
}

// The largest flow through the network, when each piece carries one job at most. A flow has one
// cost for each edge, so it can't weigh a flush, which depends on the crop. It prefers short
// routes, and cars that are part-loaded or else near the front of the train.
fn Web.most_jobs(self, site: Site, wants: [Want]) -> List<Job> {
  costs = @costs(piece => match piece {
    :car(id) => if wants.any(want => want.car == id and want.loaded_kg > 0) {
      0
    } else {
      Int(id) + 1
    }
    :conveyor(id) => site.conveyors[id].transit_seconds
    :bin(_) | :spout(_) => 0
  })

  capacities = List.filled(@network.edge_count, u32(1))
  flow = @network.min_cost_flow(source, sink, capacities, costs, wants.size)
  @steps_from(source, flow).map(((_, start)) => {
    var edges = List<u32>(), node = start
    while node != sink {
      [(edge, next)] = @steps_from(node, flow) else panic("one job passes through a piece")
      edges.push(edge)
      node = next
    }

    @job_along(edges)
  })
}

// Each edge that the flow leaves a node by, and the node that it leads to.
fn Web.steps_from(self, node: Int, flow: graph.Flow) -> List<(u32, Int)> {
  var steps = List<(u32, Int)>()
  for at, edge in @network.out_edges(node) {
    if flow.edge_flows[edge] > 0 { steps.push((edge, @network.successors(node)[at])) }
  }

  steps
}

fn Web.job_along(self, edges: [u32]) -> Job {
  pieces = edges.filter_map(edge => @pieces.get(edge))
  ([:car(car), :bin(bin), ..], some(:spout(spout))) = (pieces, pieces.last()) else {
    panic("a path goes from a car and its bin to a spout")
  }

  conveyors = pieces.filter_map(piece => if piece is :conveyor(id) { id } else { none })
  Job { car, route: Route { bin, conveyors, spout } }
}

// Roughly how long a piece adds to this car's job.
fn seconds_for(site: Site, soils: [Soil], want: Want, piece: Piece) -> Int {
  car = site.cars[want.car]
  match piece {
    :car(_) => 0
    :bin(id) => {
      missing_kg = car.target_kg - want.loaded_kg
      min(missing_kg.ceil_div(site.bins[id].gate.kg_per_second), seconds_per_day)
    }
    :conveyor(id) => {
      conveyor = site.conveyors[id]
      flush_seconds = if soils[Int(id)].is_clean_for(car.crop) { 0 } else { conveyor.flush_seconds }
      conveyor.start_seconds + flush_seconds + conveyor.transit_seconds
    }
    :spout(id) => want.whereabouts.spot_seconds(site, id)
  }
}
