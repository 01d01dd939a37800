fn highest(slope: Slope, floor: Floor, bags: Bags) -> Rung {
  Footing { slope, rise: 6, floor, bags }.highest_rung(6)
}

test "a steeper ladder holds higher" {
  expect [4, 5, 6, 7].map(slope => highest(slope, :boards, 0)) == [4, 5, 6, 6]
}

test "a slicker floor holds lower" {
  expect Floor.all.map(floor => highest(5, floor, 0)) == [6, 6, 5, 2, 1]
}

test "each sandbag buys more rungs" {
  expect [0, 1, 2, 3].map(bags => highest(7, :ice, bags)) == [3, 4, 5, 6]
}

test "on ice at a low angle, not even the first rung holds" {
  expect Footing { slope: 3, rise: 3, floor: :ice, bags: 0 }.highest_rung(4) == 0
}

// The claims read each floor's grip from the code, so these are written out again.
table friction_of(floor: Floor) -> F64 {
  :rubble => 0.85
  :stone  => 0.55
  :boards => 0.40
  :moss   => 0.22
  :ice    => 0.14
}

// Works from the textbook, in floating point, with the angle in radians.
fn textbook_holds(footing: Footing, rung: Rung) -> Bool {
  step = direction(footing.slope)
  angle = F64(step.y).atan2(F64(step.x))
  to_ledge = F64(footing.rise) / angle.sin()
  from_ledge = (12.0 * 5.0 + 60.0 * F64(rung)) * angle.cos() / to_ledge
  support = 72.0 + 20.0 * F64(footing.bags) - from_ledge * angle.cos()
  from_ledge * angle.sin() <= support * friction_of(footing.floor)
}

test "every footing agrees with the textbook" {
  for slope in 1..=7 {
    for rise in 2..=9 {
      for floor in Floor.all {
        for bags in 0..=3 {
          footing = Footing { slope, rise, floor, bags }
          limit = footing.highest_rung(9)
          for rung in 1..=9 { expect textbook_holds(footing, rung) == (rung <= limit) }
        }
      }
    }
  }
}
