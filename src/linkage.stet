// Decides which holdings of a village are the same farm in both registers.
import ./evidence { Evidence, Profile, link_score }
import ./holding { Holding }

// Two holdings, by their positions in the land list and the subsidy list.
pub data Pair { land: Size, subsidy: Size, evidence: Evidence }

// A pair that isn't a link is a near miss.
pub fn Pair.is_link(self) -> Bool {
  claim result == (@evidence.score() >= 55)

  @evidence.score() >= link_score
}

pub type Linkage {
  pub readonly land: List<Holding>,
  pub readonly subsidy: List<Holding>,
  pub readonly pairs: List<Pair>,
}
  claim every pair in @pairs { pair.land < @land.size and pair.subsidy < @subsidy.size }

  // Each holding is linked at most once.
  claim @pairs.all_distinct(pair => pair.land) and @pairs.all_distinct(pair => pair.subsidy)
  claim @pairs.size <= @land.size and @pairs.size <= @subsidy.size

pub fn link(land_list: [Holding], subsidy_list: [Holding]) -> Linkage {
  claim is_permutation(result.land, land_list) and is_permutation(result.subsidy, subsidy_list)

  claim every pair in result.pairs {
    has_own_evidence(pair, evidence.profiles(result.land), evidence.profiles(result.subsidy))
  }

  // The best pairs win. Two holdings that score 40 or more are only kept apart if one of them is in
  // a pair that scores at least as much.
  claim every i, owner in evidence.profiles(result.land) {
    every j, claimant in evidence.profiles(result.subsidy) {
      if evidence.compare(owner, claimant) is some(offer) {
        is_matched_by(Pair { land: i, subsidy: j, evidence: offer }, result.pairs)
      }
    }
  }

  // Ties go to the lowest ids, and not to whichever holding a server happened to send first.
  land = land_list.sorted_by(holding => holding.id[..])
  subsidy = subsidy_list.sorted_by(holding => holding.id[..])

  var ranked = candidates(land, subsidy)
  ranked.sort_by_int(pair => -pair.evidence.score())
  pairs = one_to_one(ranked)
  proof pigeonhole_in_range(pairs, pair => pair.land, 0, land.size)
  proof pigeonhole_in_range(pairs, pair => pair.subsidy, 0, subsidy.size)
  Linkage { pairs, land, subsidy }
}

fn candidates(land: [Holding], subsidy: [Holding]) -> List<Pair> {
  claim every pair in result { pair.land < land.size and pair.subsidy < subsidy.size }
  claim every pair in result {
    has_own_evidence(pair, evidence.profiles(land), evidence.profiles(subsidy))
  }

  claim every i, owner in evidence.profiles(land) {
    every j, claimant in evidence.profiles(subsidy) {
      if evidence.compare(owner, claimant) is some(offer) {
        result.has(Pair { land: i, subsidy: j, evidence: offer })
      }
    }
  }

  (owners, claimants) = (evidence.profiles(land), evidence.profiles(subsidy))
  var pairs = List<Pair>()
  for i, owner in owners {
    for j, claimant in claimants {
      found = evidence.compare(owner, claimant) else continue
      pairs.push(Pair { land: i, subsidy: j, evidence: found })
    }
  }

  pairs
}

// Goes down the ranking, and keeps each pair whose holdings are both still free.
fn one_to_one(ranked: [Pair]) -> List<Pair> {
  proved require every later in 0..ranked.size {
    every earlier in 0..later {
      ranked[earlier].evidence.score() >= ranked[later].evidence.score()
    }
  }

  claim every pair in result { ranked.has(pair) }
  claim result.all_distinct(pair => pair.land) and result.all_distinct(pair => pair.subsidy)

  // A candidate is only passed over if one of its holdings is in a pair that's at least as good.
  claim every pair in ranked { is_matched_by(pair, result) }

  var kept = List<Pair>(), taken_land = Set<Int>(), taken_subsidy = Set<Int>()
  for at, pair in ranked {
    invariant every chosen in kept { ranked[..at].has(chosen) }
    invariant every earlier in ranked[..at] { is_matched_by(earlier, kept) }
    invariant every i in taken_land {
      any chosen in kept { chosen.land == i }
    }

    invariant every j in taken_subsidy {
      any chosen in kept { chosen.subsidy == j }
    }

    if taken_land.has(pair.land) or taken_subsidy.has(pair.subsidy) { continue }
    taken_land.add(pair.land)
    taken_subsidy.add(pair.subsidy)
    kept.push(pair)
  }

  kept
}

spec fn has_own_evidence(pair: Pair, owners: [Profile], claimants: [Profile]) -> Bool {
  pair.land < owners.size
    and pair.subsidy < claimants.size
    and evidence.compare(owners[pair.land], claimants[pair.subsidy]) == pair.evidence
}

spec fn is_matched_by(offer: Pair, kept: [Pair]) -> Bool {
  any chosen in kept {
    (chosen.land == offer.land or chosen.subsidy == offer.subsidy)
      and chosen.evidence.score() >= offer.evidence.score()
  }
}

pub fn Linkage.link_count(self) -> Size {
  claim result <= @land.size and result <= @subsidy.size

  @pairs.count(pair => pair.is_link())
}
