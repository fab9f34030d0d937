# holdcheck

An aircraft that's balanced at takeoff can still tip onto its tail while it's half loaded. holdcheck is a
command for load planners that checks a container load plan at the start and after every step of loading
and unloading. It checks the aircraft's balance, the limits of each position in the hold, and the
separation of dangerous goods. If you give it the aircraft's flight limits, it also checks the weight on
the ground, and each takeoff and landing with its fuel. You supply every limit.

## Checking a plan
Build the program from the top of the project, and go to the folder of examples. The examples on this
page are all run from there.

    stet build -o tmp/holdcheck
    cd example

The program takes four files, which describe the aircraft, the distances between classes of dangerous
goods, the containers and the plan.

    ../tmp/holdcheck aircraft.json segregation.json containers.json unsafe-plan.json

```text
Step  Stop  Action             CG (m)  Result
   0        start              18.900  ok
   1  FRA   load PARTS at 42   19.122  ok
   2  FRA   load PAINT at 41   19.251  FAIL
   3  FRA   load MAIL at 11    18.993  ok
   4  FRA   load BLEACH at 31  19.046  FAIL

step 2 (FRA, load PAINT at 41): balance: PARTS at 42, PAINT at 41: CG 19.251 m is behind the aft limit, 19.2 m
step 4 (FRA, load BLEACH at 31): segregation: PAINT at 41, BLEACH at 31: classes 3 and 5.1 need 3 m between them, but are 1.6 m apart

FAIL: 5 stages checked, 2 failed
```

Each row is a stage, which is the aircraft at the start or after one step. CG is its center of gravity.
Each failure has a line below the table, which names the step, the rule and the containers. The same
containers pass with a better plan:

    ../tmp/holdcheck aircraft.json segregation.json containers.json plan.json

The exit code is 0 if the plan passes, and 1 if it fails. It's 2 if there's no verdict, because a file
has a mistake, a step is impossible, or the report can't be written.

## What isn't checked
- **The CG isn't checked between takeoff and landing.** Burning or moving fuel may take it outside the
  limits on the way, though both ends pass.
- **The middle of a fuel step isn't checked.** Its tanks are taken to change together, so only its end
  is. If you fill or drain one tank before another, you must write a step for each.
- **A last flight isn't checked if it has no stop to land at.** Only the legs between stops are, so end
  the plan with that stop, even if it has no steps. The report [warns of this](#an-unchecked-takeoff),
  but not if the plan ends by landing and then only unloading.
- **Doors, side-to-side balance, forgotten containers and implausibly small weights never fail a
  plan.** A container may be loaded past one that blocks it, and a load may be all on one side. One
  that's never aboard is only listed, even with no weight or an unlisted class, and one that's left
  aboard gets no remark. Any weight above 0 is believed, and `1.500` is 1.5 kg.

## The files
The files are JSON, and [example/](example) has samples of each. Its numbers are made up, so use none of
them for a real flight. Weights are in kilograms and lengths in meters, with up to three decimal places.
From any datum you like, x runs toward the tail, y across and z up.

| File | Field | Meaning |
|-|-|-|
| Aircraft | `weight_kg`, `cg_m` | The aircraft with its crew, and the x of its center of gravity (CG). They include its fuel, unless it has `flight` |
| | `cg_range_m` | The `forward` and `aft` limits of the CG, at every stage |
| | `positions` | The hold. Each named position has a `max_weight_kg`, the box `space_m` that it takes, and `arm_m`, the x at which its container's weight acts |
| | `flight` | Optional: see [Flights](#flights) |
| Segregation | `separation_m` | A row for each class, with its distance from other classes and from itself. A pair may be in either row. Write 0 for a pair that's safe together |
| Containers | each name | Its `weight_kg`, its `size_m` (`length` along x, `width`, `height`) and its `classes`, which is `[]` for ordinary cargo |
| Plan | `aboard` | Optional: each `container` that's aboard at the start, and its `position` |
| | `stops` | Each has a `name` and `steps`. A step's `action` is `load`, with a `container` and a `position`, or `unload`, with a `container` or [a list of `containers`](#unloading-a-list) |

## The rules
A value that's exactly at its limit passes.

| Rule | A stage fails if |
|-|-|
| balance | the CG of the aircraft, its fuel and its cargo is out of range, or can't be found. That includes partway through a list |
| missing weight | a container aboard has no weight |
| weight limit | a container is heavier than its position allows |
| size limit | a container is longer, wider or higher than its position's box |
| overlap | two containers are in one position, or in positions whose boxes overlap |
| unlisted class | a container has a class with no row in the table. Its listed classes are still checked for segregation |
| segregation | two containers are closer than the strictest separation between their classes, a container holds two different classes that need any separation, or the table has no entry for such a pair of listed classes |

Distance is the shortest straight line between the two positions' boxes, so it holds wherever the
goods lie inside them. [NOTES.md](NOTES.md) has the finer points.

## Unloading a list
In place of `container`, an unload may give `containers`, which lists one or more names in the order in
which they come off. It works with `flight` and without. A load still takes one container.

    {"action": "unload", "containers": ["MAIL", "BLEACH", "PAINT"]}

The list is one step, one row and one stage. It reads `unload 3 containers`, or `unload MAIL` if it has
just one name. The row shows the weight and the CG once the last container is off.

**The order matters.** The balance is also checked as each container comes off, so a plan passes with
a list just if it would with a step for each. A row can say FAIL beside a CG that's in range, and then
its failure line says when the aircraft was out of balance. This plan ends with the list above:

    ../tmp/holdcheck aircraft.json segregation.json containers.json list-plan.json

```text
Step  Stop  Action               CG (m)  Result
   0        start                18.639  ok
   1  FRA   load PARTS at 42     18.862  ok
   2  FRA   load PAINT at 41     18.993  ok
   3  FRA   load BLEACH at 12    18.864  ok
   4  LIS   unload 3 containers  19.122  FAIL

step 4 (LIS, unload 3 containers): balance: PARTS at 42, PAINT at 41: CG 19.251 m is behind the aft limit, 19.2 m, once BLEACH is off

FAIL: 5 stages checked, 1 failed
```

There's no verdict if a listed container isn't aboard when its turn comes, as when it's listed twice.
Nor is there if the list is empty or null, or an unload gives both fields or neither.

## Flights
To have takeoffs and landings checked, give the aircraft a `flight`, and the plan its fuel. This trip of
two legs passes:

    ../tmp/holdcheck flight-aircraft.json segregation.json containers.json flight-plan.json

A `flight` needs all of its fields here but `max_ramp_kg`. Without `flight`, the plan can't give any
fuel. With it, the fuel changes only as the plan says.

| In | Field | Meaning |
|-|-|-|
| `flight` | `tanks` | Each named tank has a `max_weight_kg`, and `arm_m`, the x at which its fuel's weight acts |
| | `max_zero_fuel_kg`, `max_takeoff_kg`, `max_landing_kg` | The most that the whole aircraft may weigh in each state |
| | `max_ramp_kg` | Optional: the most that it may weigh on the ground, to allow for fuel burned in taxiing. If it's left out or null, that's `max_takeoff_kg`. It's used as given, even if it's lower |
| | `envelope` | Two or more points in strictly rising `weight_kg`, each with the CG's `forward` and `aft` limits. Between points, each limit runs in a straight line |
| The plan | `fuel_kg` | The fuel at the start |
| Every stop but the first | `landing_fuel_kg` | The fuel on landing there. It may have moved between tanks, but its total can't be more than the takeoff's |
| A step whose `action` is `fuel` | `fuel_kg` | The fuel once the tanks have been filled or drained |

A list of fuel gives every tank's whole contents, as in `{"WING": 8000, "CENTER": 0}`. There's no
verdict if one is missing, omits or overfills a tank, or names an unknown one.

Between two stops come two more stages, `takeoff` and `landing`. [The rules](#the-rules) hold at each,
with the fuel that's aboard then. The table gains the whole aircraft's weight, rounded up.

With `flight`, each stage is also checked in one or two states. The start and each load, unload or fuel
step have the state `ramp`. A takeoff has `zero-fuel`, which is its cargo with empty tanks, and `takeoff`.
A landing has `landing`. **Only `max_zero_fuel_kg` and the envelope apply to the zero-fuel state.** It
isn't held to `cg_range_m`.

| Rule | A state fails if |
|-|-|
| aircraft weight | it's heavier than its own maximum |
| envelope | its weight is beyond the envelope's ends, or else its CG is outside the limits at that weight. This doesn't apply to `ramp` |

These two rules are left out while a container with no weight is aboard, since the stage fails already.

### An unchecked takeoff
A plan can't say whether the aircraft flies on. So with `flight`, if the plan has fewer than two stops,
or its last stop has a load or a fuel step, a warning comes just above the summary:

    ../tmp/holdcheck flight-aircraft.json segregation.json containers.json departure-plan.json

```text
Step  Stop  Action             Weight (kg)  CG (m)  Result
   0        start                    37500  18.992  ok
   1  FRA   load PARTS at 42         38600  19.237  ok
   2  FRA   load PAINT at 41         39421  19.378  ok
   3  FRA   load BLEACH at 12        40061  19.225  ok
   4  FRA   fuel to 10000 kg         48561  19.097  ok

Never aboard, so not checked: MAIL
No takeoff checked after step 4: the plan has no stop to land at
PASS: 5 stages checked, none failed
```

Its step is the table's last. The warning is there whether the plan passes or fails, and changes neither
the verdict nor the exit code.

**No warning doesn't mean that the next takeoff is safe.** If the aircraft lands, at most unloads, and
then flies on with the fuel that it has left, that takeoff is neither checked nor warned of. Add the
stop that it flies to.

## What's proved, and what's tested
The proofs cover the checking and the exit code, for all inputs. They're about the values once they've
been read, and before they're put into words. They rely on the claims of Stet's own libraries.

These things are proved:
- **The stages are the plan's.** There's one for the start and for each step, and with `flight` for each
  takeoff and landing. Each has exactly the containers and the fuel that the plan has put there.
- **The verdict is exact.** A plan passes just when no stage breaks a rule above, and rounding never
  changes that. In a plan that passes, no rule is broken partway through a list either.
- **Balance and distance mean what they should.** A balanced aircraft wouldn't tip backward on a pivot at
  its aft limit, or forward on one at its forward limit. When two positions are far enough apart, so are
  the goods in them, wherever they lie.
- **No failure is false,** and each CG that's found is right to within a millimeter.
- **Every broken rule is handed to the report,** with its step and its containers, except in three cases.
  Partway through a list, only the balance is. With an unweighed container aboard, the states aren't
  checked. Where the same containers break several separations, the strictest stands for the rest.
- **A plan gets a verdict unless a step is impossible or its fuel is refused.** The reason that's found
  is true, and of several impossible steps, the first is blamed.
- **The summary says PASS only if the plan passes,** and the warning of an unchecked takeoff is above it
  whenever it's due.
- **The exit code is the verdict on the four files,** unless help is asked for. It's 0 or 1 only once the
  whole report has been printed, and 2 just when a file can't be read or is refused, the plan gets no
  verdict, or the report can't be written. No file makes the program crash, unless memory runs out.

These things are only tested:
- **Reading the command line and the files isn't proved.** That includes which fields are needed or
  refused, and that a container gets all the classes in its file. The ranges and shapes that the values
  must have are checked on every run, as they're read.
- **The printed text isn't proved,** numbers and names included. That covers the table with its
  `ok` or `FAIL`, each failure's line, the containers that are never aboard, the warning's words, the
  summary's counts and the error messages.
- It's only tested that no failure is reported twice at one step, and that the warning is left out when
  it isn't due.

The tests compare the report with an independent model's, on generated plans of up to 32 containers.
Most of the details at the end of a failure's line have only example tests. The scripts in [test/](test)
run the built program on a hold of 300 containers, on a trip of 2,000 legs, and with outputs that can't
take its report.

To run the proofs and the tests, use `stet prove` and `stet test --scripts` at the top of the project.
[AGENTS.md](AGENTS.md) says where things are in the code.
