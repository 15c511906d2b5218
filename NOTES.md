# Notes

## Open questions about the spec
- **Does a flush use grain?** The spec says that a gate opens only onto clean equipment, and also that drawn grain may be flushed. Washing a dirty belt with the next crop would break the first rule. So a flush opens no gate: the conveyors sweep out what earlier pours left in them, and that is the flushed grain.
- **Can cars be loaded in any order?** The spec doesn't say how cars reach the spouts. Here a car mover can bring any car to any spout, and bring a part-loaded car back later.
- **May grain still be falling at the deadline?** Here it may not. Gates close early enough for the belts to run empty by then.

## Rules that must always hold
1. A gate opens only when everything downstream is confirmed running and clean for that crop.
2. No car gets a crop that it wasn't ordered for.
3. No car goes over its weight limit, counting the grain that's still on the belts.
4. Every kilogram drawn is recorded as loaded, flushed or still in the equipment.
5. Two routes that run at the same time never share a bin, a conveyor, a spout or a car.
6. The report gives each car's true weight and sources, and hides no short car.
