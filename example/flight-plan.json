{
  "fuel_kg": {"WING": 1500, "CENTER": 0},
  "aboard": [{"container": "MAIL", "position": "11"}],
  "stops": [
    {"name": "FRA", "steps": [
      {"action": "load", "container": "PARTS", "position": "42"},
      {"action": "load", "container": "PAINT", "position": "41"},
      {"action": "load", "container": "BLEACH", "position": "12"},
      {"action": "fuel", "fuel_kg": {"WING": 8000, "CENTER": 2000}}
    ]},
    {"name": "LIS", "landing_fuel_kg": {"WING": 3200, "CENTER": 0}, "steps": [
      {"action": "unload", "container": "PAINT"},
      {"action": "unload", "container": "BLEACH"},
      {"action": "fuel", "fuel_kg": {"WING": 6500, "CENTER": 0}}
    ]},
    {"name": "FNC", "landing_fuel_kg": {"WING": 2400, "CENTER": 0}, "steps": [
      {"action": "unload", "container": "PARTS"}
    ]}
  ]
}
