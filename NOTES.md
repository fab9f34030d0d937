# Notes

## Open questions about the spec
None.

## Rules that must always hold
1. A plan passes only if every stage passes: the start, the state after each step and, with `flight`,
   each takeoff and landing.
2. The aircraft is never called balanced when its center of gravity is outside the allowed range,
   by however little. That includes partway through a list of containers that's being unloaded.
3. No container passes in a position that it's too heavy or too large for, or in space that another
   container takes.
4. Dangerous goods never pass closer together than the strictest separation for any of their
   classes.
5. A missing weight or an unlisted class is never assumed safe.
6. Every failure names the step, the containers and the rule, and a safe plan isn't refused.
7. A check exits with 0 or 1 only once its whole report has been written.
8. No takeoff or landing passes over a weight limit or outside the envelope, by however little, and a
   safe one isn't refused.
9. With `flight`, no leg between two stops goes unchecked, and no tank's fuel is ever guessed.
10. Without `flight`, a plan gets the report that it got before flights were checked, except for the
    lines that rule 15 drops.
11. After an unload, just the containers that it names have gone. The others, and the fuel, are as
    they were.
12. A plan with no list of containers gets the report that it got before an unload could give one,
    except for what rules 13 to 15 add or drop.
13. With `flight`, a report warns of an unchecked takeoff, unless the plan ends with a landing and
    then only unloads.
14. With `flight`, no plan passes if the aircraft is over its ramp limit at the start or after any
    step on the ground, by however little.
15. An unlisted class fails every stage at which it's aboard, and hides no failure between listed
    classes. No pair that it's in gets a "no entry" line.

## Other rules
Decided by the owner:
- Two classes that the table keeps apart can't share a container, even as one substance's main and
  subsidiary hazards. A class that's kept apart from itself passes in one container.
- A pair of listed classes with no entry in the table fails, so a safe pair needs an explicit 0.
- `cg_range_m` holds at every stage, and the envelope at takeoff and landing as well. Both are only
  along the aircraft's length. Fuel changes only as the plan says, and only with `flight`.
- A container that's never aboard is listed, but can't fail the plan, even with no weight or an
  unlisted class. Cargo may be aboard when the plan ends, with no remark.
- The hold has no doors, so a container may be loaded or unloaded past one that blocks it.
- A list fails if the aircraft is out of balance only partway through it.
- The tanks of a fuel step are taken to change together, so only its end is checked.
- Any weight above 0 is believed. `1.500` is 1.5 kg, in quotes or not.

The rest:
- Steps are numbered through the whole plan, and the start is step 0. Takeoffs and landings are
  numbered among them.
- A failure is reported again at every step for as long as it stands.
- A balance failure names everything aboard, or just the unweighed containers if there are any.
- Each point partway through a list at which the balance fails has its own line, ahead of the step's
  other failures. It names what's aboard at that point, and ends with the container that just came off.
- Only the balance is checked partway through a list. Any other rule that's broken there was already
  broken, and reported, at an earlier stage. It's reported again only if it outlasts the list.
- A step is impossible if it names an unknown container or position, loads a container that's
  aboard, or unloads one that isn't aboard when its turn comes. So is a start, a fuel step or a
  landing whose fuel is refused. The first such step is named, with the first such container or every
  tank at fault in its list, and nothing is checked.
- An unload's `container` or `containers` can't be null, even if the other one is given.
- Landing fuel at the first stop, or for an aircraft without `flight`, belongs to no step. Its field
  is named, ahead of any impossible step.
- Fuel may move between tanks in flight, so only a landing's total is held to its takeoff's.
- The failures of a state, on the ramp or in the air, follow the stage's others, state by state, with
  `aircraft weight` before `envelope`. They name everything aboard. With an unweighed container
  aboard there are none, since the stage already fails.
- In those failures a weight is exact, the CG is rounded away from the envelope, and the limit into
  it. The table rounds a weight up to a kilogram, and its CG by `cg_range_m` alone.
- A container's weight that's left out or null is missing. A weight of 0 or less is a mistake in
  the file, except that a tank may hold 0. `flight` and a list of fuel can't be null.
- An unknown field, a repeated name and a number finer than a gram or a millimeter are mistakes too,
  and so is a class that's in one of the table's entries but has no row.
- Two stops may have the same name.
- A container may give a class more than once, and it counts once.
- A number may be written in quotes.
- With `-h` or `--help`, nothing is checked and the exit code is 0, even if four files are named.
- Names and classes match only as they're spelled: 5 doesn't cover 5.1.
- If two rows of the table disagree on a pair, the larger distance holds.
- A container is never turned to make it fit, and boxes that only touch don't overlap.
- A position's `arm_m` has to be within its box.
- A CG that's out of range is shown rounded away from the range, and a distance is rounded down.
- Weights go up to 1,000,000,000 kg, coordinates to 100,000 m either way, and sizes and separations
  to 200,000 m.
