import random { Rng }
import ./estimate { Basis }

test "one village gives Seber's variance if it's the whole region, and otherwise none" {
  village = Tally { both: 9, land_only: 10, subsidy_only: 11 }
  expect variance([village], 1) == 42.0
  expect variance([village], 2) is none
}

test "with perfect lists, it's the textbook variance of a sample's total" {
  // 6 * 6 * (1 - 3 / 6) * 100 / 3, where 100 is the variance of the villages' sizes.
  found = variance([10, 20, 30].map(both => Tally { both }), 6) else panic("there are three")
  expect (found - 600.0).abs() < 0.000001
}

// Each register lists each of a village's farms by chance, and regardless of the other.
fn registered(edit rng: Rng, farms: Int) -> Tally {
  var counts = Tally {}
  for _ in 0..farms {
    match (rng.chance(0.6), rng.chance(0.5)) {
      (true, true) => counts.both += 1
      (true, false) => counts.land_only += 1
      (false, true) => counts.subsidy_only += 1
      (false, false) => {}
    }
  }

  counts
}

test "over many surveys of a known region, the estimate is right on average and so is its error" {
  drawn = each(5, 20, 30)
  sizes = List.filled_by(30, i => 20 + 2 * i)
  surveys = 600

  var rng = random.new(2027), errors = List<F64>(), variances = List<F64>()
  for _ in 0..surveys {
    villages = rng.sample(sizes, drawn).map(farms => registered(edit rng, farms))
    basis = Basis { tally: tally.pooled(villages), counted_villages: drawn, all_villages: 30 }
    :estimated(farms) = estimate.of_region(basis) else panic("these lists overlap well")
    errors.push(F64(farms.total() - sizes.sum()))
    variances.push(variance(villages, 30) else panic("there are several villages"))
  }

  actual_error = (errors.sum(error => error * error) / F64(surveys)).sqrt()
  reported_error = (variances.sum() / F64(surveys)).sqrt()
  expect 0.9 < reported_error / actual_error < 1.1
  expect (errors.sum() / F64(surveys)).abs() < 3.0 * actual_error / F64(surveys).sqrt()
}
