# Notes

## Open questions about the spec
1. **Two classes in one container that the table keeps apart.** The spec doesn't say whether they
   may share it. They have no distance between them, so the container fails. That also refuses one
   substance whose main and subsidiary hazards the table keeps apart. But a class that's kept apart
   from itself passes in one container, however many times it's given there.
2. **A pair of listed classes with no entry in the table.** The spec only speaks of an unlisted
   class. A forgotten pair is as dangerous, so it fails too, and a safe pair needs an explicit 0.
3. **One range for the center of gravity.** The spec speaks of "the allowed range", so the same one
   holds at every stage, and only along the aircraft's length. Should takeoff have a narrower one?
   Should a load that's all on one side fail?
4. **Fuel.** The aircraft's own weight and center of gravity are the same at every stop. A planner
   has to run the check once for each fuel state that matters, since a plan that passes with full
   tanks can tip the aircraft once they're lighter. Should each stop give its own?
5. **A forgotten step.** A container that's never aboard is listed in the report, but can't fail the
   plan, even with no weight or an unlisted class. So a plan that forgets to load one, or to say that
   it's aboard at the start, exits with 0. Cargo may also be aboard when the plan ends, with no
   remark. Should either fail? That would rule out one containers file for several flights, or a
   plan that ends at takeoff.
6. **The way to a position.** The files give no doors, so a container may be loaded or unloaded past
   one that blocks it, and nothing is checked while it's on its way. Should the hold have doors?
7. **A weight that's far too small.** Any weight above 0 is believed. `1.500`, written for 1,500 kg
   with a point between the thousands, is read as 1.5 kg, in quotes or not. Should there be a least
   weight, such as an empty container's?

## Rules that must always hold
1. A plan passes only if every stage passes: the start, and the state after each step.
2. The aircraft is never called balanced when its center of gravity is outside the allowed range,
   by however little.
3. No container passes in a position that it's too heavy or too large for, or in space that another
   container takes.
4. Dangerous goods never pass closer together than the strictest separation for any of their
   classes.
5. A missing weight or an unlisted class is never assumed safe.
6. Every failure names the step, the containers and the rule, and a safe plan isn't refused.
7. A check exits with 0 or 1 only once its whole report has been written.

## Other rules
- Steps are numbered through the whole plan, and the start is step 0.
- A failure is reported again at every step for as long as it stands.
- A balance failure names everything aboard, or just the unweighed containers if there are any.
- A step is impossible if it names an unknown container or position, loads a container that's
  aboard, or unloads one that isn't. The first such step is named, and nothing is checked.
- A weight that's left out or null is missing. A weight of 0 or less is a mistake in the file.
- An unknown field, a repeated name and a number finer than a gram or a millimeter are mistakes too,
  and so is a class that's in one of the table's entries but has no row.
- Two stops may have the same name.
- A container may give a class more than once, and it counts once.
- A number may be written in quotes.
- With `-h` or `--help`, nothing is checked and the exit code is 0, even if four files are named.
- Names and classes match only as they're spelled: 5 doesn't cover 5.1.
- If two rows of the table disagree on a pair, the larger distance holds.
- A container is never turned to make it fit, and boxes that only touch don't overlap.
- A position's `arm_m` has to be within its box.
- A CG that's out of range is shown rounded away from the range, and a distance is rounded down.
- Weights go up to 1,000,000,000 kg, coordinates to 100,000 m either way, and sizes and separations
  to 200,000 m.
