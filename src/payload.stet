// How much a wagon may carry on a class of line.
must not panic

import json { Json }
import sql { Row }

// A weight, a count or a length. No real wagon or line comes near the upper bound.
pub type Measure = Int where 1 <= it <= 10_000_000

pub data Build { tare_kg: Measure, axles: Measure, length_mm: Measure }
pub data Limits is Json, Row { kg_per_axle: Measure, kg_per_meter: Measure }
pub data Payload { kg: Int, is_unusable: Bool }

// Whether the wagon is within both limits with this load. Nothing is rounded here.
spec fn may_carry(build: Build, limits: Limits, load_kg: Int) -> Bool {
  gross_kg = build.tare_kg + load_kg
  gross_kg <= limits.kg_per_axle * build.axles
    and gross_kg * 1000 <= limits.kg_per_meter * build.length_mm
}

pub fn payload_on(build: Build, limits: Limits) -> Payload {
  claim result.kg >= 0

  // Loading the payload never overloads the line, and any more would.
  claim every load_kg in 1..=result.kg { may_carry(build, limits, load_kg) }
  claim not may_carry(build, limits, result.kg + 1)

  claim if build.tare_kg >= limits.kg_per_axle * build.axles
      or build.tare_kg * 1000 >= limits.kg_per_meter * build.length_mm {
    result.kg == 0 and result.is_unusable
  }

  claim result.is_unusable == not may_carry(build, limits, 1)

  by_axles = limits.kg_per_axle * build.axles
  by_length = limits.kg_per_meter * build.length_mm / 1000
  kg = max(min(by_axles, by_length) - build.tare_kg, 0)
  Payload { kg, is_unusable: kg == 0 }
}
