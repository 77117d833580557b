// A region's number of farms, by Chapman's form of the capture-recapture estimator.
import ./tally { Tally }

// With fewer links than this, Chapman's estimator is biased (Robson and Regier, 1964).
pub const min_links = 7

// Long lists can reach `min_links` by accident, as when their parcel numbers aren't comparable.
pub const min_overlap_percent = 10

// All that an estimate rests on.
pub data Basis {
  tally: Tally,  // of the villages that count
  counted_villages: Size,
  all_villages: Size,
  farms_left_out: Size = 0,  // that were seen in villages that don't count
} where counted_villages <= all_villages

// The distinct farms in all the villages that were drawn, whether or not they count.
pub fn Basis.farms_seen(self) -> Int { @tally.seen() + @farms_left_out }

// Farms in the whole region that are on at least one list, and on neither.
pub data Estimate { listed: Int, missed: Int }

pub fn Estimate.total(self) -> Int { @listed + @missed }

pub type Warning = no_village_counts | too_little_overlap | below_farms_seen
pub type Outcome = estimated(Estimate) | withheld(Warning)

fn has_enough_overlap(counts: Tally) -> Bool {
  claim result
    == (counts.both >= 7
      and (10 * counts.both >= counts.both + counts.land_only
        or 10 * counts.both >= counts.both + counts.subsidy_only))

  counts.both >= min_links and 100 * counts.both >= min_overlap_percent * counts.shorter_list()
}

pub fn of_region(basis: Basis) -> Outcome {
  spec counts = basis.tally
  spec seen = counts.both + counts.land_only + counts.subsidy_only

  // No estimate falls below the number of distinct farms actually seen.
  claim if result is :estimated(farms) {
    farms.missed >= 0 and farms.listed + farms.missed >= seen + basis.farms_left_out
  }

  // Too little overlap produces a warning in place of an estimate.
  claim if not has_enough_overlap(counts) { result is :withheld(_) }

  // A warning is never given without cause.
  claim if has_enough_overlap(counts) and basis.counted_villages > 0 and basis.farms_left_out == 0 {
    result is :estimated(_)
  }

  // Each warning gives the true reason.
  claim (result is :withheld(:no_village_counts)) == (basis.counted_villages == 0)
  claim (result is :withheld(:too_little_overlap))
    == (basis.counted_villages > 0 and not has_enough_overlap(counts))
  claim if result is :withheld(:below_farms_seen) {
    not chapman_exceeds(basis, seen + basis.farms_left_out)
  }

  // The total is the textbook's, to within a farm.
  claim if result is :estimated(farms) { is_near_chapman(basis, farms.listed + farms.missed) }

  // Nobody is said to be missing if one list has everyone who's on the other.
  claim if result is :estimated(farms) and min(counts.land_only, counts.subsidy_only) == 0 {
    farms.missed == 0
  }

  if basis.counted_villages == 0 { return :withheld(:no_village_counts) }
  if not has_enough_overlap(basis.tally) { return :withheld(:too_little_overlap) }

  // Chapman's (land + 1)(subsidy + 1) / (both + 1) - 1 is the farms that were seen, plus
  // land_only * subsidy_only / (both + 1).
  Tally { both, land_only, subsidy_only } = basis.tally
  farms = Estimate {
    listed: basis.scale_up(basis.tally.seen(), 1),
    missed: basis.scale_up(i128(land_only) * subsidy_only, both + 1),
  }

  if farms.total() < basis.farms_seen() { return :withheld(:below_farms_seen) }

  :estimated(farms)
}

// Chapman's (land + 1)(subsidy + 1) / (both + 1) - 1, scaled up to the region, as a fraction.
spec fn chapman_fraction(basis: Basis) -> (Int, Int) {
  Tally { both, land_only, subsidy_only } = basis.tally
  (land, subsidy) = (both + land_only, both + subsidy_only)
  (
    ((land + 1) * (subsidy + 1) - (both + 1)) * basis.all_villages,
    (both + 1) * basis.counted_villages,
  )
}

spec fn is_near_chapman(basis: Basis, farms: Int) -> Bool {
  (numerator, denominator) = chapman_fraction(basis)
  (farms - 1) * denominator <= numerator <= (farms + 1) * denominator
}

spec fn chapman_exceeds(basis: Basis, farms: Int) -> Bool {
  (numerator, denominator) = chapman_fraction(basis)
  numerator > farms * denominator
}

// Takes a fraction from the counted villages to the whole region, and rounds it to a whole farm.
fn Basis.scale_up(self, numerator: i128, denominator: Int) -> Int {
  require numerator >= 0, denominator >= 1, @counted_villages >= 1
  spec whole = denominator * @counted_villages
  claim -whole <= 2 * (result * whole - numerator * @all_villages) <= whole

  divisor = i128(denominator) * @counted_villages
  Int((numerator * @all_villages + divisor / 2) / divisor)
}
