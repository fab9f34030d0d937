import json
import ./samples { loads_of }

test "cargo stays aboard from stop to stop, and may come back in another position" {
  text = `
    {"aboard": [{"container": "A", "position": "P2"}], "stops": [
      {"name": "FRA", "steps": [{"action": "load", "container": "B", "position": "P4"}]},
      {"name": "DXB", "steps": []},
      {"name": "SIN", "steps": [
        {"action": "unload", "container": "A"},
        {"action": "load", "container": "A", "position": "P6"}
      ]}
    ]}
    `
  expect loads_of(json.decode_strict<Plan>(text)) == ["A@P2", "A@P2 B@P4", "B@P4", "B@P4 A@P6"]
}

test "a plan with no steps still has its start" { expect loads_of(Plan { stops: [] }) == [""] }
