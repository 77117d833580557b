// What was found in the villages of a region's sample, and which of them count.
import ./decisions { Verdicts, Verdict }
import ./estimate { Basis, Outcome }
import ./holding { Holding }
import ./linkage { Linkage }
import ./register { Fetched }
import ./tally { Tally }

pub data Village { code: Text, finding: Finding }
pub type Finding = counted(Linkage) | left_out(reasons: List<Text>, seen: Linkage)

// A village that has decisions, but isn't in the sample.
pub data Undrawn { code: Text, verdicts: Verdicts }

pub data Survey {
  region: Text,
  all_villages: Size,
  drawn: List<Village>,
  undrawn: List<Undrawn> = [],
} where drawn.size <= all_villages

pub fn examine(land: Fetched, subsidy: Fetched, verdicts: Verdicts = Verdicts()) -> Finding {
  // A village counts when both its lists were read completely, and only then.
  claim (result is :counted(_)) == (land is :complete(_) and subsidy is :complete(_))
  claim if result is :counted(found) and land is :complete(owners) and subsidy is :complete(paid) {
    is_permutation(found.land, owners.holdings) and is_permutation(found.subsidy, paid.holdings)
  }

  // Whether it counts or not, its farms are all that either register sent, with each link as one.
  spec linked = linkage.link(holdings_sent(land), holdings_sent(subsidy), verdicts)
  claim identical(result.as_read(), linked) and result.farms_seen() == distinct_farms(linked)

  // No village is put down for fewer farms than either register sent.
  claim result.farms_seen() >= max(holdings_sent(land).size, holdings_sent(subsidy).size)

  claim if result is :left_out(reasons, _) { not reasons.is_empty() }

  found = linkage.link(land.holdings(), subsidy.holdings(), verdicts)
  if land is :complete(_) and subsidy is :complete(_) { return :counted(found) }

  var reasons = List<Text>()
  if land is :incomplete(reason, _) { reasons.push("land register: {reason}") }
  if subsidy is :incomplete(reason, _) { reasons.push("subsidy register: {reason}") }
  :left_out(reasons, found)
}

// Both lists, as far as they were read, whether or not the village counts.
pub fn Finding.as_read(self) -> read Linkage {
  match self {
    :counted(found) | :left_out(_, found) => found
  }
}

// How many decisions of this kind were applied, in villages that count and in those that don't.
pub fn Survey.applied(self, verdict: Verdict) -> Int {
  @drawn.sum(village => {
    village.finding.as_read().located.count(one => one.is_applied() and one.verdict == verdict)
  })
}

// How many pairs are open just for a parcel in common, in the villages that count.
pub fn Survey.common_parcel_pairs(self) -> Int {
  @drawn.sum(village => {
    :counted(found) = village.finding else return 0
    found.open_pairs().count((_, reason) => reason is :common_parcel)
  })
}

// Returns one for each village that counts.
pub fn Survey.tallies(self) -> List<Tally> {
  claim result.size == @drawn.count(village => village.finding is :counted(_))

  @drawn.filter_map(village => {
    if village.finding is :counted(found) { tally.of_village(found) } else { none }
  })
}

pub fn Survey.basis(self) -> Basis {
  claim result.all_villages == @all_villages
  claim result.counted_villages == @drawn.count(village => village.finding is :counted(_))
  claim result.tally.seen() + result.farms_left_out
    == @drawn.sum(village => village.finding.farms_seen())

  // The overlap is that of the villages that count, and no other village adds to it.
  claim result.tally.both == @drawn.sum(village => {
    if village.finding is :counted(found) { found.pairs.count(pair => pair.is_link()) } else { 0 }
  })

  claim result.tally.both + result.tally.land_only == @drawn.sum(village => {
    if village.finding is :counted(found) { found.land.size } else { 0 }
  })

  claim result.tally.both + result.tally.subsidy_only == @drawn.sum(village => {
    if village.finding is :counted(found) { found.subsidy.size } else { 0 }
  })

  var counts = Tally {}, counted_villages = 0, farms_left_out = 0
  for village in @drawn {
    match village.finding {
      :counted(found) => {
        counts = counts.plus(tally.of_village(found))
        counted_villages += 1
      }
      :left_out(_, found) => farms_left_out += tally.of_village(found).seen()
    }
  }

  Basis { tally: counts, counted_villages, all_villages: @all_villages, farms_left_out }
}

pub fn Survey.outcome(self) -> Outcome {
  // No estimate falls below the farms seen, counted afresh from the villages' own lists.
  claim if result is :estimated(farms) {
    farms.listed + farms.missed >= @drawn.sum(village => village.finding.farms_seen())
  }

  // All that's proved of the estimator holds of a survey's outcome.
  claim result == estimate.of_region(@basis())

  // There's no estimate without 7 links, and links for a tenth of the shorter list.
  spec links = @drawn.sum(village => if village.finding is :counted(found) {
    found.pairs.count(pair => pair.is_link())
  } else {
    0
  })

  spec land =
    @drawn.sum(village => if village.finding is :counted(found) { found.land.size } else { 0 })
  spec subsidy =
    @drawn.sum(village => if village.finding is :counted(found) { found.subsidy.size } else { 0 })
  spec has_overlap = links >= 7 and 10 * links >= min(land, subsidy)
  claim if result is :estimated(_) { has_overlap }
  claim if has_overlap and @drawn.all(village => village.finding is :counted(_)) {
    result is :estimated(_)
  }

  estimate.of_region(@basis())
}

pub spec fn Finding.farms_seen(self) -> Int { distinct_farms(@as_read()) }

spec fn distinct_farms(found: Linkage) -> Int {
  found.land.size + found.subsidy.size - found.pairs.count(pair => pair.is_link())
}

spec fn holdings_sent(fetched: Fetched) -> [Holding] {
  match fetched {
    :complete(list) => list.holdings
    :incomplete(_, received) => received
  }
}

// It has an estimate, all of its villages count, none has 10 holdings or more on one list and none
// on the other, and all of its decisions were applied.
pub spec fn Survey.is_sound(self) -> Bool {
  @outcome() is :estimated(_)
    and @drawn.all(village => {
      village.finding is :counted(found)
        and (found.land.size > 0 or found.subsidy.size < 10)
        and (found.subsidy.size > 0 or found.land.size < 10)
    })
    and @has_applied_all()
}

pub spec fn Survey.has_applied_all(self) -> Bool {
  @drawn.all(village => village.finding.as_read().located.all(one => one.is_applied()))
    and @undrawn.all(village => village.verdicts.by_pair.is_empty())
}
