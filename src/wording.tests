import ./units { Kilograms }

test "grams read as the same kilograms would in a file" {
  for grams in 0..=2000 {
    expect grams_as_kg(grams) == "{Kilograms.units(grams)} kg".without_trailing_zeros()
  }
}
