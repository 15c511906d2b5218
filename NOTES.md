# Notes
README.md explains the words that are used here.

## Open questions about the spec
None.

## Rules that must always hold
1. A gate opens only when everything downstream is confirmed running and clean for that crop.
2. No car gets a crop that it wasn't ordered for, and no gate is opened for a car with `from_bins` unless its bin is on that list.
3. No car goes over its weight limit, counting the grain that's still on the belts.
4. Every kilogram drawn is recorded as loaded, flushed or still in the equipment.
5. The report gives each car's true weight and sources, hides no short car, and gives a true reason for each.
6. Two routes that run at the same time never share a bin, a conveyor, a spout or a car.
7. A car never leaves a spout while grain is still on its way to it.
8. Grain isn't drawn from a bin over and over for a car that gets none of it. A pour that's closed for a car's target gives it some, unless a conveyor fails.
9. While a working route has the room and the time to give a short car more, that car isn't passed, and the day doesn't end by itself. A car that has already been passed doesn't count.
10. No job starts unless its car can arrive, and its grain land, by the deadline, going by the ratings and leaving stranded grain aside.
11. No car starts on a route when the rules for choosing one, below, would pick a better one from what the other jobs leave free.
12. A conveyor that no waiting car has time to start, flush and cross never lowers the number of routes that loose cars get.
13. No car is moved to a faster route twice in a day, or to a gate that's rated less than twice as fast.
14. A coupled car gets grain only at its own spout, and none once a later car of its track has been sent for. A spout with a track loads no other car.
15. A coupled car never arrives sooner than the car sent for before it would have.

## Other rules

### The site and the day
- Names are compared exactly, so "Wheat" and "wheat" are two crops. Bins, conveyors and spouts share one set of names.
- Scales are exact, and read whole kilograms. Each gate, conveyor, car and flush bin has one.
- A conveyor carries whatever a gate gives it. A spout is a bare chute that keeps nothing, so it needs no flush.
- A conveyor that stops, or isn't running within its `start_seconds`, is out for the day. Grain that's stranded behind it is flushed by the next route to use those conveyors, even if it's the right crop.
- The day ends as soon as no more can be loaded, which may be at 00:00:00. A deadline's fraction of a second is dropped.
- What a route has taught is forgotten at the end of the run.

### Pours
- Gates close early enough for the belts to run empty by the deadline.
- A gate isn't closed for the car's target until that pour has let by more than its conveyors will still keep. That's their `residue_kg`, less what they hold as the gate opens. The car's limit and the deadline may close it sooner.
- A route has room for a car if its smallest pour and all the residue that it can hold fit under the car's limit. A bin may be tried once before it's found that no route has.

### Bringing cars
- Any loose car can be brought to any spout that has no track, and a part-loaded one can be brought back later.
- A loose car that's still on its way to a spout needs the rest of that trip, and no more. Sent to another spout, it takes that spout's whole `spot_seconds`.
- Every forecast, choice of route and deadline check counts the rest of a trip, or of a string's pull.
- At each hand-out, an idle track offers one car: the first, from the car last sent for onward, that isn't full and that a working route to its spout has the room and the time for. Equipment that's in use counts as free and clean there. That includes a route that's kept for a move, but not one that's only given out in the same hand-out. A bin or a conveyor stops counting in the second that the log says it's dry or has failed.
- A full car goes by with no line in the log.

### Which cars get jobs
- The offered cars and the loose ones compete by the same rules. Part-loaded cars go first, and then whichever would be done soonest, so one crop tends to be finished before the next. That order gives way if another plan would run more routes at once.
- Every offered car is weighed. Of the loose cars that no crew has touched, only the first few that may use each bin are: as many as there are spouts with no track and no job. A dry bin counts for that until the job that found it has ended.
- A car whose quickest route has no time waits behind the other cars, and is then offered the route with the finest pour that does.
- The loose cars get just as many routes as they would without the conveyors that no waiting car has time for, counting the time to bring the car. If leaving those out changes that number, or runs more routes in all, the jobs are the ones that a site without them would get.

### Choosing a route
- A car is offered its quickest route by a rough sum: the time to bring it, to start, flush and cross each conveyor, and to pour.
- Where no free route could fill a car by the deadline, it gets the one that would give it the most by then, of those that it has room for. A tie goes to the finer pour. If only the route that it was offered is too slow, it gets the one that would fill it soonest. Neither changes which car goes first, and both give way if fewer routes would run at once.
- A forecast counts a gate's flow as it closes, and takes off what the conveyors will keep. An offered route that has time to give all that its residue leaves room for is kept, since a finer one can top the car up.
- Once it's settled which cars get jobs, each takes the route that it would get if it were alone with what the other jobs leave free, and keeps the one that it has in a tie. Cars that made way for each other choose part-loaded first and then soonest done, and go round again until that gives no new plan. None of this counts as a move, and equipment that it frees may start another job.

### Moves
- Moves are weighed after each hand-out, and at no other time. A loose car is only weighed while a spout with no track is idle. The car on the slowest gate goes first, then the earlier in the train, and it gets the route that gains the most.
- The car must have room for a pour from the new gate. It must also hold more at the deadline, or be full either way, but sooner. That counts the time to run the old route empty, bring the car, start and flush the conveyors, and land the grain.
- Grain that's on its way is counted at its most and its slowest. A route is only good for the car's limit less its residue, so a car that would be full isn't moved to one that can't fill it.
- The belts that a coupled car keeps count as its old job would leave them: clean if it has flushed them, and holding what they've kept of its grain.
- The old job stops in the second after the hand-out, even if that's its first, and its belts run empty into the car. One that's already running its belts empty is left to end.
- The new route is kept for the car meanwhile, and the new job begins one second after the old one ends, unless Ctrl-C came first or it no longer has time. It's then an ordinary job, so any route may finish the car, the slow one too.
