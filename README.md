# holdcheck

Checks an aircraft's container load plan for balance, position limits and separation of dangerous
goods, at the start and after every step of loading and unloading. If the aircraft has `flight`, it
also checks each takeoff and landing, with its fuel.

    stet build -o tmp/holdcheck
    cd example
    ../tmp/holdcheck aircraft.json segregation.json containers.json unsafe-plan.json

```text
Step  Stop  Action             CG (m)  Result
   0        start              18.900  ok
   1  FRA   load PARTS at 42   19.122  ok
   2  FRA   load PAINT at 41   19.251  FAIL
   3  FRA   load MAIL at 11    18.993  ok
   4  FRA   load BLEACH at 31  19.046  FAIL

step 2 (FRA, load PAINT at 41): balance: PARTS at 42, PAINT at 41: CG 19.251 m is behind the aft limit, 19.2 m
step 4 (FRA, load BLEACH at 31): segregation: PAINT at 41, BLEACH at 31: classes 3 and 5.1 need 3 m between them, but are 1.6 m apart

FAIL: 5 stages checked, 2 failed
```

With `plan.json`, the same containers pass. The exit code is 0 if the plan passes, 1 if it fails, and
2 if there's no verdict: a file has a mistake, a step is impossible, or the report can't be written.

For a trip with fuel, run:

    ../tmp/holdcheck flight-aircraft.json segregation.json containers.json flight-plan.json

## What isn't checked
- **The CG between takeoff and landing.** Burning or moving fuel may take it outside the limits on
  the way, though both ends pass.
- **A last flight with no stop to land at.** Only the legs between stops are checked, so end the plan
  with that stop, even if it has no steps.
- **Doors, side-to-side balance, forgotten containers and implausibly small weights never fail a
  plan.** A container may be loaded past one that blocks it, and a load may be all on one side. One
  that's never aboard is only listed, and one that's left aboard gets no remark. `1.500` is 1.5 kg.

## The files
They're JSON, and [example/](example) has samples of each. Its numbers are made up, so use none of them
for a real flight. Weights are in kilograms and lengths in meters, with up to three decimal places.
From any datum you like, x runs toward the tail, y across and z up.

| File | Field | Meaning |
|-|-|-|
| Aircraft | `weight_kg`, `cg_m` | The aircraft with its crew, and the x of its center of gravity (CG). They include its fuel, unless it has `flight` |
| | `cg_range_m` | The `forward` and `aft` limits of the CG, at every stage |
| | `positions` | The hold. Each named position has a `max_weight_kg`, the box `space_m` that it takes, and `arm_m`, the x at which its container's weight acts |
| | `flight` | Optional: see [Flights](#flights) |
| Segregation | `separation_m` | A row for each class, with its distance from other classes and from itself. A pair may be in either row. Write 0 for a pair that's safe together |
| Containers | each name | Its `weight_kg`, its `size_m` (`length` along x, `width`, `height`) and its `classes`, which is `[]` for ordinary cargo |
| Plan | `aboard` | Optional: each `container` that's aboard at the start, and its `position` |
| | `stops` | Each has a `name` and `steps`. A step's `action` is `load`, with a `container` and a `position`, or `unload`, with a `container` or [a list of `containers`](#unloading-a-list) |

## The rules
A value that's exactly at its limit passes.

| Rule | A stage fails if |
|-|-|
| balance | the CG of the aircraft, its fuel and its cargo is out of range, or can't be found. That includes partway through a list |
| missing weight | a container aboard has no weight |
| weight limit | a container is heavier than its position allows |
| size limit | a container is longer, wider or higher than its position's box |
| overlap | two containers are in one position, or in positions whose boxes overlap |
| unlisted class | a container has a class with no row in the table |
| segregation | two containers are closer than the strictest separation between their classes, a container holds two different classes that need any separation, or the table has no entry for such a pair |

Distance is the shortest straight line between the two positions' boxes, so it holds wherever the
goods lie inside them. [NOTES.md](NOTES.md) has the finer points.

## Unloading a list
In place of `container`, an unload may give `containers`: one or more names, in the order in which
they come off. It works with `flight` and without. A load still takes one container.

    {"action": "unload", "containers": ["MAIL", "BLEACH", "PAINT"]}

The list is one step, one row and one stage. It reads `unload 3 containers`, or `unload MAIL` if it has
just one name. The row shows the weight and the CG once the last container is off.

**The order matters.** The balance is also checked as each container comes off, so a plan passes with
a list just if it would with a step for each. A row can say FAIL beside a CG that's in range, and then
its failure line says when the aircraft was out of balance. With that list at LIS in `plan.json`:

```text
   4  LIS   unload 3 containers  19.122  FAIL

step 4 (LIS, unload 3 containers): balance: PARTS at 42, PAINT at 41: CG 19.251 m is behind the aft limit, 19.2 m, once BLEACH is off
```

There's no verdict if a listed container isn't aboard when its turn comes, as when it's listed twice.
Nor is there if the list is empty or null, or an unload gives both fields or neither.

## Flights
An aircraft's `flight` needs all of its fields here. Without `flight`, the plan can't give any fuel.

| In | Field | Meaning |
|-|-|-|
| `flight` | `tanks` | Each named tank has a `max_weight_kg`, and `arm_m`, the x at which its fuel's weight acts |
| | `max_zero_fuel_kg`, `max_takeoff_kg`, `max_landing_kg` | The most that the whole aircraft may weigh in each state |
| | `envelope` | Two or more points in strictly rising `weight_kg`, each with the CG's `forward` and `aft` limits. Between points, each limit runs in a straight line |
| The plan | `fuel_kg` | The fuel at the start |
| Every stop but the first | `landing_fuel_kg` | The fuel on landing there. Its total can't be more than the takeoff's |
| A step whose `action` is `fuel` | `fuel_kg` | The fuel once the tanks have been filled or drained |

A list of fuel gives every tank's whole contents, as in `{"WING": 8000, "CENTER": 0}`. There's no
verdict if one is missing, omits or overfills a tank, or names an unknown one.

Between two stops come two more stages, `takeoff` and `landing`, at which all the rules above hold.
A takeoff also checks two states: `zero-fuel`, which is its cargo with empty tanks, and `takeoff`. A
landing checks one, `landing`. The table gains the whole aircraft's weight, rounded up.

| Rule | A state fails if |
|-|-|
| aircraft weight | it's heavier than its own maximum |
| envelope | its weight is beyond the envelope's ends, or else its CG is outside the limits at that weight |

## What's proved, and what's tested
Proved for all inputs, from the files' values once they're read:
- A plan gets a verdict unless one of its steps is impossible, its fuel is refused as above, or a
  stop that has no landing gives landing fuel. The reason that's given is true. A step that's picked
  is the first impossible one, and a list that doesn't fit the tanks is given with each tank at fault.
  Of a list of containers, the one that's picked is the first that isn't aboard when its turn comes.
- The stages are the start and the state after each step, in order. With `flight`, every two
  successive stops also have a takeoff and a landing between them, and without it none do. Each stage
  holds exactly the containers that the plan has put there, and the fuel in the last list that it
  gave, which names every tank.
- An unload takes off just the containers that it names, and leaves the others and the fuel as they
  were. In a plan that passes, no rule is broken as any container of a list comes off.
- A stage passes exactly when it breaks none of the rules above, and the plan passes exactly when
  every stage does. That includes the rules for a takeoff's and a landing's states. Rounding never
  changes that.
- No plan passes with a takeoff or a landing that's over a maximum weight. A CG that two neighboring
  points of the envelope both allow is allowed between them, and one that's past the same limit of
  both isn't.
- No plan passes with a missing weight or an unlisted class aboard at any stage.
- A container holds each of its classes once, and dropping the repeats loses none of them.
- An aircraft that's called balanced wouldn't tip backward on a pivot at its aft limit, or forward
  on one at its forward limit.
- When two boxes are far enough apart, so is every point of one from every point of the other.
- Every rule that a stage breaks is found, with the containers that break it, and nothing that's
  found is false. Containers that are too close are found with their strictest separation. The CG
  that's found is less than a millimeter from the true one, and on the same side of each limit of
  `cg_range_m`. A state's failure has its exact weight, and its CG and limit are rounded apart, each
  by less than a millimeter. With an unweighed container aboard, the states have no findings. Partway
  through a list only the balance has findings: one for each point at which it fails, in order.
- Each finding is passed on to be worded as one line of the report, with its step, its rule and its
  containers. The report is the table of stages, those lines and an ending, with nothing left out.
  Its summary says PASS only if the plan passes.

Proved of the command, when its command line names four files and doesn't ask for help:
- What's judged is just what the JSON reader returned for the four named files.
- It exits with 0 or 1 only after it has printed the whole report, and with 0 only if the plan
  passes. It exits with 2 exactly when a file can't be read or is refused, a step is impossible, the
  plan's fuel is refused, or the report can't be written.
- No contents of the files make it crash, unless memory runs out.

The proofs rely on the claims of Stet's own libraries. They stop at these jobs, which are only tested:
- Reading the command line, and turning JSON into values. That includes which fields are needed, and
  which are refused.
- Wording: the text of each failure's line, the table of stages, the list of containers that are
  never aboard, the summary's counts and the error messages. The report is compared with an
  independent model's, on generated plans with a starting load, several stops and up to 32
  containers, with and without `flight` and lists. That covers the weights in the table, the states'
  lines, whole and in order, and which container has just come off partway through a list. It leaves
  out the rest of the detail that ends the other lines, which has example tests.
- That no failure is reported twice at one step, which is tested on the same generated plans.

Checked at run time, as each file is read: the range of each number, that a span or a CG range isn't
backward, that a position's arm is inside it, that the envelope has two or more points in rising
weight, that each class in the table has a row, and that an unload gives either one container or a
list that isn't empty.

The scripts in [test/](test) run the built program on a hold of 300 containers, on a list that empties
it, on a trip of 2,000 legs, and with outputs that can't take its report.
