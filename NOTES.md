# Notes

## Open questions about the spec
1. **Two classes in one container that the table keeps apart.** The spec doesn't say whether they
   may share it. They have no distance between them, so the container fails. That also refuses one
   substance whose main and subsidiary hazards the table keeps apart.
2. **A pair of listed classes with no entry in the table.** The spec only speaks of an unlisted
   class. A forgotten pair is as dangerous, so it fails too, and a safe pair needs an explicit 0.
3. **One range for the center of gravity.** The spec speaks of "the allowed range", so the same one
   holds at every stage, and only along the aircraft's length. Should takeoff have a narrower one?
4. **Fuel.** The aircraft's own weight and center of gravity are the same at every stop. A planner
   has to run the check once for each fuel state that matters.

## Rules that must always hold
1. A plan passes only if every stage passes: the start, and the state after each step.
2. The aircraft is never called balanced when its center of gravity is outside the allowed range,
   by however little.
3. No container passes in a position that it's too heavy or too large for, or in space that another
   container takes.
4. Dangerous goods never pass closer together than the strictest separation for any of their
   classes.
5. A missing weight or an unlisted class is never assumed safe.
6. Every failure names the step, the containers and the rule, and a safe plan isn't refused.
