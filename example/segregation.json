{
  "separation_m": {
    "3":   {"3": 0, "5.1": 3, "6.1": 0, "8": 0},
    "5.1": {"5.1": 0, "6.1": 1, "8": 1},
    "6.1": {"6.1": 0, "8": 0},
    "8":   {"8": 0}
  }
}
