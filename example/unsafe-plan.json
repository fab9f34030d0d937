{
  "stops": [
    {"name": "FRA", "steps": [
      {"action": "load", "container": "PARTS", "position": "42"},
      {"action": "load", "container": "PAINT", "position": "41"},
      {"action": "load", "container": "MAIL", "position": "11"},
      {"action": "load", "container": "BLEACH", "position": "31"}
    ]}
  ]
}
