import ./examples {
  complete, cut_short, farms, half_read, half_read_of, survey_of, village, village_of,
}

test "the villages that count are pooled, and a half-read one adds to no tally" {
  drawn = [village("A", 5, 2, 1), half_read("B", 9), village("C", 4, 0, 3)]
  expect survey_of(drawn, all_villages: 4).basis() == Basis {
    tally: Tally { both: 9, land_only: 2, subsidy_only: 4 },
    counted_villages: 2,
    all_villages: 4,
    farms_left_out: 9,
  }
}

test "a village with no farms counts" {
  expect survey_of([village("A", 10, 0, 0), village("B", 0, 0, 0)], all_villages: 4).outcome()
      is :estimated(found)
    and found.total() == 20
}

test "an estimate below what a half-read village showed is withheld" {
  expect survey_of([village("A", 10, 0, 0), half_read("B", 31)], all_villages: 4).outcome()
    == :withheld(:below_farms_seen)
}

test "an estimate has to cover the farms on both lists of a half-read village" {
  // A's 10 farms stand for 40, but A and B have shown 10 + 20 + 20.
  broken = half_read_of("B", farms("L", 0, 20), farms("S", 20, 40))
  expect survey_of([village("A", 10, 0, 0), broken], all_villages: 4).outcome()
    == :withheld(:below_farms_seen)
}

fn seen_in(found: Linkage) -> Int { tally.of_village(found).seen() }

test "each list that failed gives its reason" {
  land = Fetched.incomplete("no answer", farms("L", 0, 3))
  subsidy = Fetched.incomplete("404", farms("S", 0, 5))
  expect examine(land, subsidy) is :left_out(reasons, seen)
    and seen_in(seen) == 5
    and reasons == ["land register: no answer", "subsidy register: 404"]
}

test "a village that doesn't count shows just its longer list, if the other has no new farms" {
  (whole, part) = (each(0, 4, 9), each(0, 4, 9))
  (read, broken) = (complete(farms("L", 0, whole)), cut_short(farms("S", 0, part)))
  expect examine(read, broken) is :left_out(_, seen) and seen_in(seen) == max(whole, part)
  expect examine(broken, read) is :left_out(_, seen) and seen_in(seen) == max(whole, part)
}

// A village whose farms are known, as far as its lists were read. Either list may have broken off.
type Few = Int where 0 <= it <= 12
data Sent { both: Few, land_only: Few, subsidy_only: Few, land_ends: Bool, subsidy_ends: Bool }
type Sample = List<Sent> where it.size <= 3

fn Sent.village(self) -> Village {
  land = farms("L", 0, @land_only + @both)
  subsidy = farms("S", @land_only, @land_only + @both + @subsidy_only)
  finding = examine(
    if @land_ends { complete(land) } else { cut_short(land) },
    if @subsidy_ends { complete(subsidy) } else { cut_short(subsidy) },
  )

  Village { code: "V", finding }
}

test "whichever lists break off, each farm that was sent is seen once, and an estimate covers them" (
  sample: Sample,
) {
  truth = 10 + sample.sum(sent => sent.both + sent.land_only + sent.subsidy_only)
  region = survey_of(sample.map(sent => sent.village()) + [village("A", 10, 0, 0)], all_villages: 4)
  expect region.basis().tally.seen() + region.basis().farms_left_out == truth
  if region.outcome() is :estimated(found) { expect found.total() >= truth }
}

test "a pair that's the same counts toward the overlap that an estimate needs" {
  (land, subsidy) = (farms("L", 0, 7), farms("S", 1, 8))
  expect survey_of([village_of("A", land, subsidy)], all_villages: 4).outcome()
    == :withheld(:too_little_overlap)

  decided = village_of("A", land, subsidy, ["L0,S7,same"])
  expect survey_of([decided], all_villages: 4).outcome() is :estimated(found)
    and found.total() == 28
}

test "decisions change the farms seen in a village that doesn't count, and no tally" {
  (row, seen) = each(("L0,S3,same", 3), ("L1,S1,different", 5), ("L0,S4,same", 4))
  broken = half_read_of("A", farms("L", 0, 3), farms("S", 1, 4), [row])
  basis = survey_of([broken], all_villages: 4).basis()
  expect basis.farms_left_out == seen and basis.tally == Tally {}
}
