test "the allowance is rounded down only at the end" {
  // A third of the waiting cars are missing, so 150% of 10 exposed cars' share is exactly 5.
  missing = each(6, 7)
  sides = Sides { exposed: Side { cars: 10, missing }, waiting: Side { cars: 30, missing: 10 } }
  expect sides.exceeds(MissingAllowance { percent: 150, spare: 1, usual_share: 33 })
    == (missing == 7)
}

test "with no waiting cars and no usual share, only the spare cars are allowed" {
  missing = each(0, 2, 3)
  sides = Sides { exposed: Side { cars: 1000, missing }, waiting: Side {} }
  expect sides.exceeds(MissingAllowance { percent: 65_535, spare: 2, usual_share: 0 })
    == (missing == 3)
}
