{
  "MAIL":   {"weight_kg": 1050, "size_m": {"length": 1.53, "width": 2.44, "height": 1.14}, "classes": []},
  "PARTS":  {"weight_kg": 1100, "size_m": {"length": 1.53, "width": 2.44, "height": 1.14}, "classes": []},
  "PAINT":  {"weight_kg": 820.5, "size_m": {"length": 1.53, "width": 2.44, "height": 1.14}, "classes": ["8", "3"]},
  "BLEACH": {"weight_kg": 640, "size_m": {"length": 1.53, "width": 2.44, "height": 1.14}, "classes": ["5.1"]}
}
