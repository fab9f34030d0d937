# holdcheck

Checks an aircraft's container load plan for balance, position limits and separation of dangerous
goods, at the start and after every step of loading and unloading. If the aircraft has `flight`, it
also checks its weight on the ground, and each takeoff and landing, with its fuel.

    stet build -o tmp/holdcheck
    cd example
    ../tmp/holdcheck aircraft.json segregation.json containers.json unsafe-plan.json

```text
Step  Stop  Action             CG (m)  Result
   0        start              18.900  ok
   1  FRA   load PARTS at 42   19.122  ok
   2  FRA   load PAINT at 41   19.251  FAIL
   3  FRA   load MAIL at 11    18.993  ok
   4  FRA   load BLEACH at 31  19.046  FAIL

step 2 (FRA, load PAINT at 41): balance: PARTS at 42, PAINT at 41: CG 19.251 m is behind the aft limit, 19.2 m
step 4 (FRA, load BLEACH at 31): segregation: PAINT at 41, BLEACH at 31: classes 3 and 5.1 need 3 m between them, but are 1.6 m apart

FAIL: 5 stages checked, 2 failed
```

With `plan.json`, the same containers pass. The exit code is 0 if the plan passes, 1 if it fails, and
2 if there's no verdict: a file has a mistake, a step is impossible, or the report can't be written.

For a trip with fuel, run:

    ../tmp/holdcheck flight-aircraft.json segregation.json containers.json flight-plan.json

## What isn't checked
- **The CG between takeoff and landing.** Burning or moving fuel may take it outside the limits on
  the way, though both ends pass.
- **The middle of a fuel step.** Its tanks are taken to change together, so only its end is checked.
  If you fill or drain one tank before another, you must write a step for each.
- **A last flight with no stop to land at.** Only the legs between stops are checked, so end the plan
  with that stop, even if it has no steps. The report [warns of this](#an-unchecked-takeoff), but not
  if the plan ends by landing and then only unloading.
- **Doors, side-to-side balance, forgotten containers and implausibly small weights never fail a
  plan.** A container may be loaded past one that blocks it, and a load may be all on one side. One
  that's never aboard is only listed, and one that's left aboard gets no remark. `1.500` is 1.5 kg.

## The files
They're JSON, and [example/](example) has samples of each. Its numbers are made up, so use none of them
for a real flight. Weights are in kilograms and lengths in meters, with up to three decimal places.
From any datum you like, x runs toward the tail, y across and z up.

| File | Field | Meaning |
|-|-|-|
| Aircraft | `weight_kg`, `cg_m` | The aircraft with its crew, and the x of its center of gravity (CG). They include its fuel, unless it has `flight` |
| | `cg_range_m` | The `forward` and `aft` limits of the CG, at every stage |
| | `positions` | The hold. Each named position has a `max_weight_kg`, the box `space_m` that it takes, and `arm_m`, the x at which its container's weight acts |
| | `flight` | Optional: see [Flights](#flights) |
| Segregation | `separation_m` | A row for each class, with its distance from other classes and from itself. A pair may be in either row. Write 0 for a pair that's safe together |
| Containers | each name | Its `weight_kg`, its `size_m` (`length` along x, `width`, `height`) and its `classes`, which is `[]` for ordinary cargo |
| Plan | `aboard` | Optional: each `container` that's aboard at the start, and its `position` |
| | `stops` | Each has a `name` and `steps`. A step's `action` is `load`, with a `container` and a `position`, or `unload`, with a `container` or [a list of `containers`](#unloading-a-list) |

## The rules
A value that's exactly at its limit passes.

| Rule | A stage fails if |
|-|-|
| balance | the CG of the aircraft, its fuel and its cargo is out of range, or can't be found. That includes partway through a list |
| missing weight | a container aboard has no weight |
| weight limit | a container is heavier than its position allows |
| size limit | a container is longer, wider or higher than its position's box |
| overlap | two containers are in one position, or in positions whose boxes overlap |
| unlisted class | a container has a class with no row in the table. Its listed classes are still checked for segregation |
| segregation | two containers are closer than the strictest separation between their classes, a container holds two different classes that need any separation, or the table has no entry for such a pair of listed classes |

Distance is the shortest straight line between the two positions' boxes, so it holds wherever the
goods lie inside them. [NOTES.md](NOTES.md) has the finer points.

## Unloading a list
In place of `container`, an unload may give `containers`: one or more names, in the order in which
they come off. It works with `flight` and without. A load still takes one container.

    {"action": "unload", "containers": ["MAIL", "BLEACH", "PAINT"]}

The list is one step, one row and one stage. It reads `unload 3 containers`, or `unload MAIL` if it has
just one name. The row shows the weight and the CG once the last container is off.

**The order matters.** The balance is also checked as each container comes off, so a plan passes with
a list just if it would with a step for each. A row can say FAIL beside a CG that's in range, and then
its failure line says when the aircraft was out of balance. With that list at LIS in `plan.json`:

```text
   4  LIS   unload 3 containers  19.122  FAIL

step 4 (LIS, unload 3 containers): balance: PARTS at 42, PAINT at 41: CG 19.251 m is behind the aft limit, 19.2 m, once BLEACH is off
```

There's no verdict if a listed container isn't aboard when its turn comes, as when it's listed twice.
Nor is there if the list is empty or null, or an unload gives both fields or neither.

## Flights
An aircraft's `flight` needs all of its fields here but `max_ramp_kg`. Without `flight`, the plan can't
give any fuel.

| In | Field | Meaning |
|-|-|-|
| `flight` | `tanks` | Each named tank has a `max_weight_kg`, and `arm_m`, the x at which its fuel's weight acts |
| | `max_zero_fuel_kg`, `max_takeoff_kg`, `max_landing_kg` | The most that the whole aircraft may weigh in each state |
| | `max_ramp_kg` | Optional: the most that it may weigh on the ground, to allow for fuel burned in taxiing. If it's left out or null, that's `max_takeoff_kg`. It's used as given, even if it's lower |
| | `envelope` | Two or more points in strictly rising `weight_kg`, each with the CG's `forward` and `aft` limits. Between points, each limit runs in a straight line |
| The plan | `fuel_kg` | The fuel at the start |
| Every stop but the first | `landing_fuel_kg` | The fuel on landing there. Its total can't be more than the takeoff's |
| A step whose `action` is `fuel` | `fuel_kg` | The fuel once the tanks have been filled or drained |

A list of fuel gives every tank's whole contents, as in `{"WING": 8000, "CENTER": 0}`. There's no
verdict if one is missing, omits or overfills a tank, or names an unknown one.

Between two stops come two more stages, `takeoff` and `landing`, at which all the rules above hold.
A takeoff also checks two states: `zero-fuel`, which is its cargo with empty tanks, and `takeoff`. A
landing checks one, `landing`. The start and each load, unload or fuel step check one, `ramp`. The
table gains the whole aircraft's weight, rounded up.

| Rule | A state fails if |
|-|-|
| aircraft weight | it's heavier than its own maximum |
| envelope | its weight is beyond the envelope's ends, or else its CG is outside the limits at that weight. This doesn't apply to `ramp` |

### An unchecked takeoff
A plan can't say whether the aircraft flies on. So with `flight`, if the plan has fewer than two stops,
or its last stop has a load or a fuel step, this line comes just above the summary:

    No takeoff checked after step 4: the plan has no stop to land at

The number is the table's last. The line is there whether the plan passes or fails, and changes neither
the verdict nor the exit code.

**No warning doesn't mean that the next takeoff is safe.** If the aircraft lands, at most unloads, and
then flies on with the fuel that it has left, that takeoff is neither checked nor warned of. Add the
stop that it flies to.

## What's proved, and what's tested
The proofs cover the checking and the exit code, for all inputs. **Reading the files and writing the
report's text are only tested,** so each rule below is about the values once they've been read, and
before they're put into words. The proofs also rely on the claims of Stet's own libraries.

Proved of the stages:
- They're the start and the state after each step, in order. With `flight` there's also a takeoff and
  a landing between each stop and the next, and without it there are none.
- Each holds exactly the containers that the plan has put there, and the fuel that the plan last gave,
  for every tank.
- An unload takes off just the containers that it names. The others, and the fuel, stay as they were.
- A plan gets a verdict unless a step is impossible, its fuel is refused as above, or it gives landing
  fuel where there's no landing.
- A plan that gets no verdict is refused for a true reason. Of several impossible steps, the first is
  blamed. In a list, it's the first container that isn't aboard when its turn comes. For fuel that
  doesn't fit the tanks, it's every tank at fault.

Proved of the verdict:
- A plan passes exactly when every stage does, and a stage passes exactly when it breaks none of the
  rules above, including those for flights. Rounding never changes that.
- No plan passes with a missing weight or an unlisted class aboard, with a takeoff or a landing over a
  maximum weight, or with the aircraft over its ramp limit at the start or after any step.
- In a plan that passes, no rule is broken partway through a list.
- A balanced aircraft wouldn't tip backward on a pivot at its aft limit, or forward on one at its
  forward limit.
- Between two neighboring points, the envelope allows any CG that both allow, and none that's ahead of
  both or behind both.
- When two positions are far enough apart, so are the goods in them, wherever they lie.

Proved of the failures:
- Every rule that a stage breaks is found, with the containers that break it, and no failure is false.
  There's one exception: with an unweighed container aboard, the stage fails without a check of
  `aircraft weight` or `envelope`.
- Containers that are too close fail by their strictest separation.
- A pair fails for having no entry only if both of its classes are listed. An unlisted class fails
  every stage at which it's aboard, and hides no failure between listed classes.
- A list has a failure for each point partway through it at which the balance fails, in order. Other
  rules aren't reported partway.
- A stage's CG is right to within a millimeter, and is never rounded across a limit of `cg_range_m`. An
  `aircraft weight` or `envelope` failure has the exact weight. The envelope's CG and limit are each
  right to within a millimeter, and are rounded away from each other.
- Every failure is handed to the report, with its step, its rule and its containers. The summary says
  PASS only if the plan passes.
- With `flight`, the warning of an unchecked takeoff is just above the summary, unless the plan ends
  with a landing and then only unloads.

Proved of the command, when it's given four files and isn't asked for help:
- It judges just what was read from those four files.
- It exits with 0 if the plan passes and 1 if it fails, and only after printing the whole report.
- It exits with 2 exactly when a file can't be read or is refused, the plan gets no verdict, or the
  report can't be written.
- Nothing in the files makes it crash, unless memory runs out.

Only tested:
- **Reading** the command line and the JSON. That includes which fields are needed or refused, and
  that a container gets all the classes in its file. One part is proved: dropping a repeated class
  loses no other.
- **All that's printed, numbers and names included:** the table with its weights, CGs and `ok` or
  `FAIL`, each failure's line, the containers that are never aboard, the summary's counts and the
  error messages.
- That no failure is reported twice at one step.
- The warning's words and step number, and that it's left out when it isn't due.

The tests compare the report with an independent model's, on generated plans of up to 32 containers
over several stops, with and without `flight` and lists. They compare the table, the warning, the
summary, and each failure's step, rule and containers. They also compare the whole of an
`aircraft weight` or `envelope` line, and which container has just come off partway through a list. The
other lines' details only have example tests.

Checked at run time, as each file is read: the range of each number, that a span or a CG range isn't
backward, that a position's arm is inside it, that the envelope has two or more points in rising
weight, that each class in the table has a row, and that an unload gives either one container or a
list that isn't empty.

The scripts in [test/](test) run the built program on a hold of 300 containers, with their classes
listed and not, on a list that empties it, on a trip of 2,000 legs, and with outputs that can't take
its report.
