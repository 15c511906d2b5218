# Notes

## Open questions about the spec
None.

## Rules that must always hold
1. A gate opens only when everything downstream is confirmed running and clean for that crop.
2. No car gets a crop that it wasn't ordered for.
3. No car goes over its weight limit, counting the grain that's still on the belts.
4. Every kilogram drawn is recorded as loaded, flushed or still in the equipment.
5. Two routes that run at the same time never share a bin, a conveyor, a spout or a car.
6. The report gives each car's true weight and sources, and hides no short car.
7. Grain isn't drawn from a bin over and over for a car that gets none of it.
8. The day doesn't end by itself while a working route has the room and the time to give more to a short car that hasn't been passed, and the reason given for a short car is true.
9. A car never leaves a spout while grain is still on its way to it, and every kilogram of both of a moved car's jobs is in the books.
10. No car is moved to a faster route twice in a day, or to a gate that's rated less than twice as fast.
11. A coupled car gets grain only at its own spout, and none once a later car of its track has been sent for. A spout with a track loads no other car.
12. No car is passed while a working route has the room and the time to give it more.
13. No car starts on a route when the usual rules would choose a better one from what the other jobs leave free.
14. A gate is only opened for a car with `from_bins` if its bin is on that list.
15. A coupled car never arrives sooner than the car sent for before it would have.
16. A conveyor that no waiting car has time to start, flush and cross never lowers the number of routes that loose cars get.
17. No job starts unless its car can arrive, and its grain land, by the deadline, going by the ratings and leaving stranded grain aside.
18. A pour that's closed for a car's target gives it some grain unless a conveyor fails, and never takes it over its limit.

## Other rules
- Scales are exact, and read whole kilograms. Each gate, conveyor, car and flush bin has one.
- A conveyor carries whatever a gate gives it. A spout is a bare chute that keeps nothing, so it needs no flush.
- `last_crop` is dust that weighs nothing. It calls for a flush, but adds nothing to the books.
- A flush uses no grain. It opens no gate: the conveyors sweep out what earlier pours left in them, and that is the flushed grain.
- No grain falls after the deadline. Gates close early enough for the belts to run empty by then.
- For a car with `from_bins`, every rule here about a route or a bin counts only the listed bins. The list's order means nothing, and it reserves nothing.
- A car's sources name the gates that were opened for it. What a conveyor had kept from another bin is counted under the job's own.
- The car mover can bring any loose car to any spout that has no track, and bring a part-loaded one back later.
- A loose car that's still on its way to a spout needs the rest of that trip, and no more. Sent to another spout, it takes that spout's whole `spot_seconds`. Every forecast, choice of route and deadline check counts this.
- Whenever jobs are handed out, an idle track offers one car: the first, from the car last sent for onward, that isn't full and that a working route to its spout has the room and the time for. Equipment that's in use counts as free and clean there, so the string waits for it. That includes a route that's kept for a move, but not one that's only given out in the same hand-out. A bin or a conveyor stops counting in the second that the log says it's dry or has failed.
- The offered cars and the loose ones compete by the same rules. No track stands idle while its offered car has a free route with room and time.
- A short car is passed when a later one is sent for, and not before. A full car goes by with no line in the log.
- Bringing a coupled car takes `spot_seconds` for each place from the car last sent for. A pull that's under way is finished first, whether the new job is for the same car or a later one. Every forecast and deadline check counts the rest of it.
- Residue counts against a car's limit, since a conveyor's scale can't tell it from moving grain. So a car whose limit equals its target can't be filled over a route that keeps more than its tolerance.
- A car that settles light is topped up. The smallest pour is one second plus the gate's closing time, so a car may end above its target, but never its limit.
- A gate isn't closed for the car's target until that pour has let by more than its conveyors will still keep. That's their `residue_kg`, less what they hold as the gate opens. The car's limit and the deadline may close it sooner.
- If no working route has a gate that's fine enough for the room under a car's limit, less all the residue that the route can hold, the car is left short. A bin may be tried once before that's found out.
- Part-loaded cars go first, and then whichever would be done soonest, so one crop tends to be finished before the next. Of the loose cars that no crew has touched, only the first few that may use each bin are weighed: as many as there are spouts with no track and no job. With no `from_bins`, those are the first few of each crop. Every offered car is weighed. That order gives way if another plan would run more routes at once, though with coupled cars or a deadline such a plan may be missed.
- The loose cars get just as many routes as they would without the conveyors that no waiting car has time for. That counts starting, flushing and crossing the conveyor, and bringing the car. If leaving those out changes that number, or runs more routes in all, the jobs are the ones that a site without them would get.
- A car is offered its quickest route by a rough sum: the time to bring it, to start, flush and cross each conveyor, and to pour. Once it's settled which cars get jobs, each takes the route that it would get if it were alone with what the other jobs leave free, and keeps the one that it has in a tie. Cars that made way for each other choose part-loaded first and then soonest done, and go round again until that gives no new plan. None of this counts as a move, and equipment that it frees may start another job.
- A conveyor that stops, or isn't running within its `start_seconds`, is out for the day. Grain that's stranded behind it is flushed by the next route to use those conveyors, even if it's the right crop.
- A job is only started if its gate could open in time for the grain to land, with each motor and gate at its rated time. Clearing stranded grain isn't allowed for. A car whose quickest route has no time waits behind the other cars, and is then offered the route with the finest pour that does.
- Where no free route could fill a car by the deadline, it gets the one that would give it the most by then, of those that it has room for. A tie goes to the finer pour. If only the route that it was offered is too slow, it gets the one that would fill it soonest. Neither changes which car goes first, and both give way if fewer routes would run at once.
- Those forecasts go by the ratings. They count a gate's flow as it closes, and take off what the conveyors will keep. A car is full from its target less its tolerance. An offered route that has time to give all that its residue leaves room for is kept, since a finer one can top the car up.
- Whenever handing out jobs leaves a spout with no track idle, a loose car that's in a job is moved to a route of free equipment if the new gate is rated at least twice as fast, the car has room for a pour from it, and it hasn't been moved before. It must also hold more at the deadline, or be full either way, but sooner. That counts the time to run the old route empty, bring the car, start and flush the conveyors, and land the grain. The car on the slowest gate goes first, then the earlier in the train, and it gets the route that gains the most.
- A coupled car is weighed for a move after every hand-out, by the same tests and in the same order. It stays at its own spout, and its new route may use its old job's conveyors. They count as that job would leave them: clean if it has flushed them, and holding what they've kept of its grain.
- The old job stops in the second after the hand-out, and its belts run empty into the car. The new route is kept for the car meanwhile, and the new job begins one second after the old one ends, unless Ctrl-C came first or it no longer has time. It's then an ordinary job, so any route may finish the car, the slow one too.
- Jobs are handed out at the start and whenever one ends, so those are the only times that a move is weighed. A job that was only just handed out can be stopped in its first second. One that's already running its belts empty is left to end.
- In weighing a move, grain that's on its way is counted at its most and its slowest. A route is only good for the car's limit less its residue, so a car that would be full isn't moved to one that can't fill it.
- A short car's reason is the first of these that's true when the day ends: no bin holds its crop, every bin of it was found dry, no working route reaches a spout that it may use, no such route leaves room, loading was stopped, time ran out. That goes for a car that was passed too. For a car with `from_bins`, the second reads `its bins ran out`.
- The day ends as soon as no more can be loaded, which may be at 00:00:00. Its deadline is 24 hours unless a shorter one is given, and a fraction of a second is dropped.
- What a route has taught is forgotten at the end of the run.
- Names are compared exactly, so "Wheat" and "wheat" are two crops. Bins, conveyors and spouts share one set of names.
