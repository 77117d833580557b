fn census(both: Size, land_only: Size, subsidy_only: Size) -> Basis {
  Basis { tally: Tally { both, land_only, subsidy_only }, counted_villages: 1, all_villages: 1 }
}

test "a worked example is scaled from 2 villages to 10" {
  expect of_region(Basis { ..census(59, 41, 30), counted_villages: 2, all_villages: 10 })
    == :estimated(Estimate { listed: 650, missed: 103 })
}

test "an estimate needs seven links, and a tenth of the shorter list" {
  expect of_region(census(6, 0, 0)) == :withheld(:too_little_overlap)
  expect of_region(census(7, 0, 0)) == :estimated(Estimate { listed: 7, missed: 0 })
  expect of_region(census(10, 91, 500)) == :withheld(:too_little_overlap)
  expect of_region(census(10, 90, 500)) is :estimated(_)
  expect of_region(census(0, 0, 0)) == :withheld(:too_little_overlap)
}

test "there's no estimate without a village" {
  expect of_region(Basis { ..census(0, 0, 0), counted_villages: 0 })
    == :withheld(:no_village_counts)
}

test "a large village that was left out can show that the estimate is too low" {
  basis = Basis { ..census(20, 0, 0), all_villages: 2, farms_left_out: 20 }
  expect of_region(basis) == :estimated(Estimate { listed: 40, missed: 0 })
  expect of_region(Basis { ..basis, farms_left_out: 21 }) == :withheld(:below_farms_seen)
}

test "a country of a billion farms doesn't overflow" {
  many = 300_000_000
  basis = Basis { ..census(many - 1, many, many), counted_villages: 600_000, all_villages: 600_000 }
  expect of_region(basis) == :estimated(Estimate { listed: 3 * many - 1, missed: many })
}

test "the total is the textbook's, to within a farm" (m: u16, a: u16, b: u16, v: u8, rest: u8) {
  counted_villages = Int(v) + 1
  basis = Basis { ..census(m, a, b), counted_villages, all_villages: counted_villages + rest }
  :estimated(farms) = of_region(basis) else return

  (land, subsidy) = (F64(m) + F64(a), F64(m) + F64(b))
  chapman = (land + 1.0) * (subsidy + 1.0) / (F64(m) + 1.0) - 1.0
  expected = chapman * F64(basis.all_villages) / F64(counted_villages)
  expect (F64(farms.total()) - expected).abs() <= 1.0001
}

test "the smaller the overlap, the more farms are missing" (m: u8, a: u8, b: u8) {
  :estimated(fewer_links) = of_region(census(m, Int(a) + 1, Int(b) + 1)) else return
  :estimated(more_links) = of_region(census(Int(m) + 1, a, b)) else panic("it has more overlap")
  expect fewer_links.missed >= more_links.missed and fewer_links.total() > more_links.total()
}
