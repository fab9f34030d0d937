# Notes

## Open questions about the spec
None.

## Rules that must always hold
The code uses these names too, starting from src/rules.stet.

- **Every stage counts.** A plan passes only if every stage passes: the start, the state after each
  step and, with `flight`, each takeoff and landing. A safe plan isn't refused.
- **Never out of balance.** The aircraft is never called balanced when its center of gravity is outside
  the allowed range, by however little.
- **A list hides nothing.** No plan passes with a rule broken partway through a list of containers
  that's being unloaded.
- **Every container fits.** No container passes in a position that it's too heavy or too large for, or
  in space that another container takes.
- **Dangerous goods stay apart.** They never pass closer together than the strictest separation for any
  of their classes.
- **Nothing is assumed safe.** A missing weight or an unlisted class fails every stage at which it's
  aboard. An unlisted class hides no failure between listed classes, and no pair that it's in gets a
  "no entry" line.
- **Never outside the flight limits.** With `flight`, no plan passes with the aircraft over a weight
  limit, by however little: at the start, after a step, at takeoff or on landing. Nor does a takeoff or
  a landing pass outside the envelope.
- **No leg goes unchecked.** With `flight`, each leg between two stops is checked, and no tank's fuel is
  ever guessed.
- **An unload takes only what it names.** The other containers, and the fuel, are as they were.
- **Every failure is named.** Its line gives the step, the containers and the rule.
- **An unchecked takeoff is warned of.** With `flight`, the report has that warning unless the plan ends
  with a landing and then only unloads.
- **No verdict without its report.** A check exits with 0 or 1 only once its whole report has been
  written.

## Other rules
What passes:
- Two classes that the table keeps apart can't share a container, even as one substance's main and
  subsidiary hazards. A class that's kept apart from itself passes in one container. The owner decided
  both.
- If two rows of the table disagree on a pair, the larger distance holds.
- Names and classes match only as they're spelled: 5 doesn't cover 5.1.
- A container may give a class more than once, and it counts once.
- A container is never turned to make it fit, and boxes that only touch don't overlap.
- Two stops may have the same name.

The report:
- Steps are numbered through the whole plan, and the start is step 0. Takeoffs and landings are
  numbered among them.
- A failure is reported again at every step for as long as it stands.
- A balance failure names everything aboard, or just the unweighed containers if there are any.
- Partway through a list, only the balance is reported, since any other rule that's broken there was
  reported at an earlier stage. Each container that leaves it failing gets a line, ahead of the step's
  other failures, which names what's still aboard and ends with the container that came off.
- The failures of a state, on the ramp or in the air, follow the stage's others, state by state, with
  `aircraft weight` before `envelope`. They name everything aboard, and give the exact weight.
- A CG that's out of range is shown rounded away from the range, and a distance is rounded down. An
  `envelope` line rounds the CG away from the envelope and the limit into it, but the table rounds its
  CG by `cg_range_m` alone.

No verdict:
- A step is impossible if it names an unknown container or position, loads a container that's
  aboard, or unloads one that isn't aboard when its turn comes. So is a start, a fuel step or a
  landing whose fuel is refused. The first such step is named, with the first such container or every
  tank at fault in its list, and nothing is checked.
- Landing fuel at the first stop, or for an aircraft without `flight`, belongs to no step. Its field
  is named, ahead of any impossible step.
- With `-h` or `--help`, nothing is checked and the exit code is 0, even if four files are named.

The files:
- A container's weight that's left out or null is missing. A weight of 0 or less is a mistake in
  the file, except that a tank may hold 0.
- `flight` and a list of fuel can't be null. Nor can an unload's `container` or `containers`, even if
  the other one is given.
- An unknown field, a repeated name and a number finer than a gram or a millimeter are mistakes too,
  and so is a class that's in one of the table's entries but has no row.
- A position's `arm_m` has to be within its box. A box's `from` has to be below its `to`, and a
  `forward` limit can't be behind its `aft`.
- A number may be written in quotes, unless it has an exponent: `1.05e3` and `"1050"` are read, but
  `"1.05e3"` is a mistake.
- Weights go up to 1,000,000,000 kg, coordinates to 100,000 m either way, and sizes and separations
  to 200,000 m.
