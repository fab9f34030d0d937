{
  "aboard": [{"container": "MAIL", "position": "11"}],
  "stops": [
    {"name": "FRA", "steps": [
      {"action": "load", "container": "PARTS", "position": "42"},
      {"action": "load", "container": "PAINT", "position": "41"},
      {"action": "load", "container": "BLEACH", "position": "12"}
    ]},
    {"name": "LIS", "steps": [
      {"action": "unload", "containers": ["MAIL", "BLEACH", "PAINT"]}
    ]}
  ]
}
