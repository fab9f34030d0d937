{
  "weight_kg": 36000,
  "cg_m": 19,
  "cg_range_m": {"forward": 18.2, "aft": 19.5},
  "flight": {
    "tanks": {
      "WING": {"max_weight_kg": 8000, "arm_m": 18.8},
      "CENTER": {"max_weight_kg": 4000, "arm_m": 17.5}
    },
    "max_zero_fuel_kg": 40000,
    "max_takeoff_kg": 50000,
    "max_landing_kg": 44000,
    "envelope": [
      {"weight_kg": 36000, "forward": 18.5, "aft": 19.1},
      {"weight_kg": 44000, "forward": 18.5, "aft": 19.3},
      {"weight_kg": 50000, "forward": 18.7, "aft": 19.1}
    ]
  },
  "positions": {
    "11": {
      "max_weight_kg": 1134, "arm_m": 8.2,
      "space_m": {"x": {"from": 7.4, "to": 9}, "y": {"from": -1.25, "to": 1.25}, "z": {"from": 0, "to": 1.2}}
    },
    "12": {
      "max_weight_kg": 1134, "arm_m": 9.8,
      "space_m": {"x": {"from": 9, "to": 10.6}, "y": {"from": -1.25, "to": 1.25}, "z": {"from": 0, "to": 1.2}}
    },
    "31": {
      "max_weight_kg": 1134, "arm_m": 22.8,
      "space_m": {"x": {"from": 22, "to": 23.6}, "y": {"from": -1.25, "to": 1.25}, "z": {"from": 0, "to": 1.2}}
    },
    "32": {
      "max_weight_kg": 1134, "arm_m": 24.4,
      "space_m": {"x": {"from": 23.6, "to": 25.2}, "y": {"from": -1.25, "to": 1.25}, "z": {"from": 0, "to": 1.2}}
    },
    "41": {
      "max_weight_kg": 1134, "arm_m": 26,
      "space_m": {"x": {"from": 25.2, "to": 26.8}, "y": {"from": -1.25, "to": 1.25}, "z": {"from": 0, "to": 1.2}}
    },
    "42": {
      "max_weight_kg": 1134, "arm_m": 27.6,
      "space_m": {"x": {"from": 26.8, "to": 28.4}, "y": {"from": -1.25, "to": 1.25}, "z": {"from": 0, "to": 1.2}}
    }
  }
}
