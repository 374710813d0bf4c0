const c4 = Limits { kg_per_axle: 20_000, kg_per_meter: 8_000 }

fn on_c4(tare_kg: Measure, axles: Measure, length_mm: Measure) -> Payload {
  payload_on(Build { tare_kg, axles, length_mm }, c4)
}

fn usable(kg: Int) -> Payload { Payload { kg, is_unusable: false } }

const unusable = Payload { kg: 0, is_unusable: true }

test "the smaller limit decides" {
  expect on_c4(22_000, 4, 14_040) == usable(58_000)
  expect on_c4(22_000, 4, 9_000) == usable(50_000)
  expect on_c4(22_000, 4, 10_000) == usable(58_000)
}

test "a wagon whose tare is at least the smaller limit is unusable" {
  expect on_c4(79_999, 4, 14_040) == usable(1)
  expect on_c4(80_000, 4, 14_040) == unusable
  expect on_c4(80_001, 4, 14_040) == unusable
  expect on_c4(72_000, 4, 9_000) == unusable
}

test "part of a kilogram is dropped" {
  b2 = Limits { kg_per_axle: 18_000, kg_per_meter: 6_400 }  // 57,606.4 kg on 9,001 mm
  expect payload_on(Build { tare_kg: 20_000, axles: 4, length_mm: 9_001 }, b2) == usable(37_606)
  expect payload_on(Build { tare_kg: 57_606, axles: 4, length_mm: 9_001 }, b2) == unusable
}

test "the largest measures don't overflow" {
  build = Build { tare_kg: 1, axles: 10_000_000, length_mm: 10_000_000 }
  limits = Limits { kg_per_axle: 10_000_000, kg_per_meter: 10_000_000 }
  expect payload_on(build, limits) == usable(99_999_999_999)
}
