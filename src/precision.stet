// The standard error of a region's total. Chance enters twice: in which villages were drawn, and in
// which of their farms each list happened to catch.
import ./tally { Tally }

// Takes the tally of each village that counts. Returns none if one village stands for several,
// since nothing then shows how much they differ.
pub fn variance(villages: [Tally], all_villages: Size) -> F64? {
  require 1 <= villages.size <= all_villages

  from_lists = chapman_variance(tally.pooled(villages))
  if villages.size == all_villages { return from_lists }
  if villages.size == 1 { return none }

  // The jackknife sees both kinds of chance. Counting more of the region only removes the first, so
  // the share of the second that goes with it is put back, as in any two-stage sample.
  share = F64(villages.size) / F64(all_villages)
  (1.0 - share) * jackknife_variance(villages, all_villages) + from_lists / share
}

// Estimates the region again without each village in turn, and measures the spread.
fn jackknife_variance(villages: [Tally], all_villages: Size) -> F64 {
  whole = tally.pooled(villages)
  count = F64(villages.size)
  totals = villages.map(one => chapman(whole.without(one)) * F64(all_villages) / (count - 1.0))
  mean = totals.sum() / count
  (count - 1.0) / count * totals.sum(total => (total - mean).powi(2))
}

fn chapman(counts: Tally) -> F64 {
  F64(counts.seen()) + F64(counts.land_only) * F64(counts.subsidy_only) / F64(counts.both + 1)
}

// Seber's formula (1970).
fn chapman_variance(counts: Tally) -> F64 {
  (both, land_only, subsidy_only) =
    (F64(counts.both), F64(counts.land_only), F64(counts.subsidy_only))
  numerator = (both + land_only + 1.0) * (both + subsidy_only + 1.0) * land_only * subsidy_only
  numerator / ((both + 1.0).powi(2) * (both + 2.0))
}
