import ./samples { container_of, load, sample_aircraft, unload, unload_list }

// Lists what's aboard at each stage, as in "A@P2 B@P4".
fn loads_of(plan: Plan) -> List<Text> {
  containers: Map<Text, Container> = Map.of_pairs([("A", container_of(1)), ("B", container_of(2))])
  stages = plan.stages(Catalog { containers, positions: sample_aircraft().positions })
  stages.map(stage => stage.aboard.map(stowed => "{stowed.name}@{stowed.position_name}").join(" "))
}

test "cargo stays aboard from stop to stop, and may come back in another position" {
  text = `
    {"aboard": [{"container": "A", "position": "P2"}], "stops": [
      {"name": "FRA", "steps": [{"action": "load", "container": "B", "position": "P4"}]},
      {"name": "DXB", "steps": []},
      {"name": "SIN", "steps": [
        {"action": "unload", "container": "A"},
        {"action": "load", "container": "A", "position": "P6"}
      ]}
    ]}
    `
  expect loads_of(json.decode_strict<Plan>(text)) == ["A@P2", "A@P2 B@P4", "B@P4", "B@P4 A@P6"]
}

test "a plan with no steps still has its start" { expect loads_of(Plan { stops: [] }) == [""] }

test "a step that can't be carried out is refused, with its number in the whole plan" {
  (step, obstacle) = each(
    (load("Z", "P4"), Obstacle.unknown_container("Z")),
    (load("B", "P5"), Obstacle.unknown_position("P5")),
    (load("A", "P4"), Obstacle.already_aboard("A")),
    (unload("B"), Obstacle.not_aboard("B")),
  )
  stops: List<Stop> = [
    Stop { name: "FRA", steps: [load("A", "P2")] },
    Stop { name: "DXB", steps: [step] },
  ]
  _ = loads_of(Plan { stops }) catch ImpossibleStep(e) {
    expect e
      == ImpossibleStep { number: 2, move: Move { stop: "DXB", action: :step(step) }, obstacle }
    return
  }

  panic("the plan was accepted")
}

test "a container can't start in two places" {
  aboard = ["P2", "P4"].map(position => Placement { container: "A", position })
  expect loads_of(Plan { aboard, stops: [] }) fails ImpossibleStep {
    number: 0,
    move: none,
    obstacle: :already_aboard("A"),
  }
}

test "of several impossible steps, the first is named" {
  stops: List<Stop> = [
    Stop { name: "FRA", steps: [load("A", "P2"), unload("A"), unload("A"), load("Z", "P4")] },
    Stop { name: "DXB", steps: [unload("B")] },
  ]
  expect loads_of(Plan { stops }) fails ImpossibleStep { number: 3, obstacle: :not_aboard("A"), .. }
}

test "a list takes off just its containers, in one stage, and they may come back" {
  steps = [load("A", "P2"), load("B", "P4"), unload_list(["B", "A"]), load("B", "P6")]
  expect loads_of(Plan { stops: [Stop { name: "FRA", steps }] })
    == ["", "A@P2", "A@P2 B@P4", "", "B@P6"]

  partial = [load("A", "P2"), load("B", "P4"), unload_list(["A"])]
  expect loads_of(Plan { stops: [Stop { name: "FRA", steps: partial }] }).last() == "B@P4"
}

test "of a list, the first container that isn't aboard when its turn comes is named" {
  (names, missing): (Names, Text) =
    each((["B", "A"], "B"), (["A", "Z", "B"], "Z"), (["A", "A", "B"], "A"), (["A", "B", "A"], "B"))
  stops: List<Stop> = [Stop { name: "FRA", steps: [load("A", "P2"), unload_list(names)] }]
  expect loads_of(Plan { stops }) fails ImpossibleStep {
    number: 2,
    obstacle: :not_aboard(name),
    ..,
  } and name == missing
}
