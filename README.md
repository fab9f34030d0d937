# holdcheck

Checks an aircraft's container load plan for balance, position limits and separation of dangerous
goods, at the start and after every step of loading and unloading.

    stet build -o tmp/holdcheck
    cd example
    ../tmp/holdcheck aircraft.json segregation.json containers.json unsafe-plan.json

```text
Step  Stop  Action             CG (m)  Result
   0        start              18.900  ok
   1  FRA   load PARTS at 42   19.122  ok
   2  FRA   load PAINT at 41   19.251  FAIL
   3  FRA   load MAIL at 11    18.993  ok
   4  FRA   load BLEACH at 31  19.046  FAIL

step 2 (FRA, load PAINT at 41): balance: PARTS at 42, PAINT at 41: CG 19.251 m is behind the aft limit, 19.2 m
step 4 (FRA, load BLEACH at 31): segregation: PAINT at 41, BLEACH at 31: classes 3 and 5.1 need 3 m between them, but are 1.6 m apart

FAIL: 5 stages checked, 2 failed
```

With `plan.json`, the same containers pass. The exit code is 0 if the plan passes, 1 if it fails, and
2 if there's no verdict: a file has a mistake, a step is impossible, or the report can't be written.

## The files
They're JSON, and [example/](example) has one of each. Its numbers are made up, so use none of them
for a real flight. Weights are in kilograms and lengths in meters, with up to three decimal places.
From any datum you like, x runs toward the tail, y across and z up.

| File | Field | Meaning |
|-|-|-|
| Aircraft | `weight_kg`, `cg_m` | The aircraft with its fuel and crew, and the x of its center of gravity (CG) |
| | `cg_range_m` | The `forward` and `aft` limits of the CG |
| | `positions` | The hold. Each named position has a `max_weight_kg`, the box `space_m` that it takes, and `arm_m`, the x at which its container's weight acts |
| Segregation | `separation_m` | A row for each class, with its distance from other classes and from itself. A pair may be in either row. Write 0 for a pair that's safe together |
| Containers | each name | Its `weight_kg`, its `size_m` (`length` along x, `width`, `height`) and its `classes`, which is `[]` for ordinary cargo |
| Plan | `aboard` | Optional: each `container` that's aboard at the start, and its `position` |
| | `stops` | Each has a `name` and `steps`. A step's `action` is `load`, with a `container` and a `position`, or `unload`, with a `container` |

## The rules
A value that's exactly at its limit passes.

| Rule | A stage fails if |
|-|-|
| balance | the CG of the aircraft and its cargo is out of range, or can't be found |
| missing weight | a container aboard has no weight |
| weight limit | a container is heavier than its position allows |
| size limit | a container is longer, wider or higher than its position's box |
| overlap | two containers are in one position, or in positions whose boxes overlap |
| unlisted class | a container has a class with no row in the table |
| segregation | two containers are closer than the strictest separation between their classes, a container holds two different classes that need any separation, or the table has no entry for such a pair |

Distance is the shortest straight line between the two positions' boxes, so it holds wherever the
goods lie inside them. [NOTES.md](NOTES.md) has the open questions and the finer points.

## What's proved, and what's tested
Proved for all inputs, from the files' values once they're read:
- A plan gets a verdict unless one of its steps is impossible. Then the step that's picked is the
  first impossible one, and its reason is true.
- The stages are the start and the state after each step, in order. Each holds exactly the containers
  that the plan has put there.
- A stage passes exactly when it breaks none of the rules above, and the plan passes exactly when
  every stage does. Rounding never changes that.
- No plan passes with a missing weight or an unlisted class aboard at any stage.
- A container holds each of its classes once, and dropping the repeats loses none of them.
- An aircraft that's called balanced wouldn't tip backward on a pivot at its aft limit, or forward
  on one at its forward limit.
- When two boxes are far enough apart, so is every point of one from every point of the other.
- Every rule that a stage breaks is found, with the containers that break it, and nothing that's
  found is false. Containers that are too close are found with their strictest separation. The CG
  that's found is less than a millimeter from the true one, and on the same side of each limit.
- Each finding is passed on to be worded as one line of the report, with its step, its rule and its
  containers. The report is the table of stages, those lines and an ending, with nothing left out.
  Its summary says PASS only if the plan passes.

Proved of the command, when its command line names four files and doesn't ask for help:
- What's judged is just what the JSON reader returned for the four named files.
- It exits with 0 or 1 only after it has printed the whole report, and with 0 only if the plan
  passes. It exits with 2 exactly when a file can't be read or is refused, a step is impossible, or
  the report can't be written.
- No contents of the files make it crash, unless memory runs out.

The proofs rely on the claims of Stet's own libraries. They stop at these jobs, which are only tested:
- Reading the command line, and turning JSON into values. That includes which fields are needed, and
  which are refused.
- Wording: the text of each failure's line, the table of stages, the list of containers that are
  never aboard, the summary's counts and the error messages. The report is compared with an
  independent model's, on generated plans with a starting load, several stops and up to 32
  containers. That leaves out the detail that ends each failure's line, which has example tests.
- That no failure is reported twice at one step, which is tested on the same generated plans.

Checked at run time, as each file is read: the range of each number, that a span or a CG range isn't
backward, that a position's arm is inside it, and that each class in the table has a row.

The scripts in [test/](test) run the built program on a hold of 300 containers, and with outputs
that can't take its report.
