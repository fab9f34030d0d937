# Reviews

## 2027-01-06, after lists of containers (58499e3)
**No bug found.**

Tried on the built program:
- 6,000 random plans against a separate model in exact fractions, with and without `flight` and lists.
  They had ties, negative coordinates, and sizes from a gram and a millimeter to near the limits. Every
  row, failure line and exit code agreed, wording included.
- About 100 odd or damaged files: numbers in many spellings, null, repeated and misspelled fields,
  each wrong form of an unload, files cut short or doubled, other encodings, and names with line
  breaks or escapes.
- Links, pipes, slow pipes, the report piped back in, files in the wrong order, and full or closed
  outputs.
- A hold of 58 over 200 stops (under 1 s), one of 1,000 emptied by a list (3 s), and a file of
  200,000 containers (under 1 s).

### For the owner to decide
None of these breaks a written rule, but each could hurt a user. The inputs are changes to the files
in example/. Each of 1 to 6 exits with 0.

1. **A plan that ends with loading passes, however heavy the aircraft is.** In flight-plan.json, keep
   only FRA, and fuel CENTER to 4000. It passes at 51,611 kg, over the 50,000 kg takeoff limit and
   outside the envelope. With LIS left in, it fails. README.md warns of this, but the report doesn't.
   Should it say that no takeoff was checked?
2. **A fuel step is only checked at its end, unlike a list.** No page mentions this. In
   flight-aircraft.json, set the aft limit of `cg_range_m` to 18.98. With no cargo, go from WING 0 and
   CENTER 2000 to WING 8000 and CENTER 0 in one step. It passes, but if CENTER is drained first the CG
   is 19 m, which fails when it's written as two steps. Should such a step be checked in its worst order?
3. **The CG in flight isn't checked, even at a corner of the envelope.** Give that aircraft points at
   36,000, 40,000 and 50,000 kg, with aft limits of 19.1, 18.9 and 19.3. With no cargo, burning WING
   from 8000 to 1000 passes. But it goes through 4000, where a landing fails by 8 cm. README.md warns
   of this.
4. **The zero-fuel state isn't held to `cg_range_m`.** With that range's aft limit at 18.95, fly empty
   from WING 6000 and CENTER 2000 to 2000 in each. It passes, with a zero-fuel CG of 19 m, which the
   envelope allows. README.md's "at which all the rules above hold" could be read as covering it.
5. **`-h` exits with 0, as a pass does,** even after four files with unsafe-plan.json among them. A
   script that only reads the code would accept the plan.
6. **Already decided in NOTES.md, and still so.** MAIL at `1.500` kg passes where 1500 fails. A
   container that the plan forgets is only listed, even with no weight, so `{"stops": []}` passes. A
   class that's kept apart from itself passes when one container gives it twice.
7. **An unlisted class can bury the report.** Besides its own line, it gets a "no entry" line for each
   class of each other container, at every stage. Filling and emptying a hold of 58 that all have class
   9 prints 8 MB, with 63,365 such lines. With classes 3, 9 and 2.1, over ten stops, it prints 682 MB
   and takes 2 GB of memory. The verdict is right. Would the "unlisted class" lines be enough?

On the open question in NOTES.md: keep the check partway through a list. Without it, README.md's own
list would pass, though it takes the CG 5 cm behind the aft limit.

## 2027-01-06, a second look, where the first didn't (22981fd)
**No bug found.**

Tried on the built program:
- 20,000 random plans, 6,458 of which can't be carried out: unknown names, bad lists, bad or stray
  fuel, and several faults at once. Each of those got just the message that a separate model gave.
- Rules 10 and 12 of NOTES.md, against builds from before flights (57b4673) and before lists (39bb2d6).
  Of those plans, the 6,630 with a verdict and no list got the same report, byte for byte, from each
  build that could take them.
- The reading, against a separate strict reader: 8,463 changes that drop, retype, rename or repeat each
  field of each file, and 90,000 random changes to bytes and numbers. No bad file was accepted, and no
  value was misread. The only difference is that a number in quotes can't have an exponent
  (`"1.05e3"`), which exits with 2. In 2,062 more mistakes, the message had the right line and field.
- Wrong command lines, odd file names, other locales, signals at any point in a run, a terminal, a
  socket, a nonblocking pipe and a limit on file size. It never exited with 0 or 1 short of a whole report.
- Names that are empty, wide, right-to-left or like the report's own text.

### For the owner to decide
These add to the seven above, and break no written rule. The inputs are changes to the files in
example/. Each exits with 0.

8. **No weight limit holds on the ground.** In flight-plan.json, fuel to WING 8000 and CENTER 4000 just
   before FRA's own fuel step. That row says `ok` at 51,611 kg, which is over every maximum in the file
   and beyond the envelope, and the plan passes. "What isn't checked" doesn't mention this. Should an
   aircraft have a maximum ramp weight?
9. **A class with an empty row counts as listed.** Add `"1.1": {}` to the table, give MAIL that class,
   and have only MAIL aboard. It passes, though the table says nothing about the class, and with no row
   it would fail. A pair with no entry still fails. Should a row that was never filled in count?
10. **Already decided in NOTES.md, and still so.** plan.json passes with every position moved to between
    10 and 12.5 m off to one side. PAINT goes into 42 and out again while PARTS is in 41.
11. **Time grows with the cube of the hold, and the square of each container's classes.** Real sizes are
    fine: filling and emptying a hold of 58 ten times takes 1 s with 3 classes in each container, and
    4 s with 6. But it takes 31 s with 20, and filling and emptying a hold of 1,000 once, with one class
    in each, takes 58 s. It matters only if planners list single packages as containers.
