// Finds the holdings of a village that might be paired, and chooses among rivals.
import ./decisions { Verdict, Verdicts }
import ./evidence { Evidence, Profile, link_score }
import ./side { Side }

// Two holdings that might be one farm, by their positions in the land list and the subsidy list.
pub data Offer {
  land: Size,
  subsidy: Size,
  evidence: Evidence,
  is_confirmed: Bool = false,  // A clerk has said that they're the same.
}

// Whether it makes a link if it's taken.
pub fn Offer.is_link(self) -> Bool {
  claim result == (@is_confirmed or @evidence.score() >= 55)

  @is_confirmed or @evidence.score() >= link_score
}

// A clerk's word comes ahead of any score.
fn Offer.rank(self) -> Int {
  if @is_confirmed { 101 } else { @evidence.score() }
}

// The pairs that are said to be the same, and then the undecided ones that score 40 or more, from
// the highest score down.
pub fn ranked(land: Side, subsidy: Side, verdicts: Verdicts) -> List<Offer> {
  claim every later in 0..result.size {
    every earlier in 0..later { result[earlier].rank() >= result[later].rank() }
  }

  claim every offer in result {
    has_own_evidence(offer, land.profiles, subsidy.profiles)
      and follows(
        offer,
        verdicts.about(land.holdings[offer.land].id, subsidy.holdings[offer.subsidy].id),
      )
  }

  claim every i, owner in land.profiles {
    every j, claimant in subsidy.profiles {
      if evidence.compare(owner, claimant) is some(found)
          and verdicts.about(land.holdings[i].id, subsidy.holdings[j].id) is none {
        result.has(Offer { land: i, subsidy: j, evidence: found })
      }
    }
  }

  claim confirms_all(result, land, subsidy, verdicts)

  var offered = candidates(land.profiles, subsidy.profiles)
  offered.retain(offer => {
    verdicts.about(land.holdings[offer.land].id, subsidy.holdings[offer.subsidy].id) is none
  })

  offered.append(confirmed(land, subsidy, verdicts))
  offered.sort_by_int(offer => -offer.rank())
  offered
}

fn confirmed(land: Side, subsidy: Side, verdicts: Verdicts) -> List<Offer> {
  claim every offer in result {
    offer.is_confirmed
      and has_own_evidence(offer, land.profiles, subsidy.profiles)
      and verdicts.about(land.holdings[offer.land].id, subsidy.holdings[offer.subsidy].id)
        is some(:same)
  }

  claim confirms_all(result, land, subsidy, verdicts)

  verdicts.by_pair.filter_map((ids, verdict) => {
    if verdict is :different { return none }
    (i, j) = (try land.position_of(ids.land), try subsidy.position_of(ids.subsidy))
    found = evidence.in_full(land.profiles[i], subsidy.profiles[j])
    Offer { land: i, subsidy: j, evidence: found, is_confirmed: true }
  })
}

fn candidates(owners: [Profile], claimants: [Profile]) -> List<Offer> {
  claim every offer in result {
    has_own_evidence(offer, owners, claimants) and follows(offer, none)
  }

  claim every i, owner in owners {
    every j, claimant in claimants {
      if evidence.compare(owner, claimant) is some(found) {
        result.has(Offer { land: i, subsidy: j, evidence: found })
      }
    }
  }

  var offered = List<Offer>()
  for i, owner in owners {
    for j, claimant in claimants {
      found = evidence.compare(owner, claimant) else continue
      offered.push(Offer { land: i, subsidy: j, evidence: found })
    }
  }

  offered
}

// Goes down the ranking, and keeps each offer whose holdings are both still free.
pub fn one_to_one(ranked: [Offer]) -> List<Offer> {
  proved require every later in 0..ranked.size {
    every earlier in 0..later { ranked[earlier].rank() >= ranked[later].rank() }
  }

  claim every offer in result { ranked.has(offer) }
  claim result.all_distinct(offer => offer.land) and result.all_distinct(offer => offer.subsidy)

  // An offer is only passed over if one of its holdings is in another that's at least as good.
  claim every offer in ranked { is_matched_by(offer, result) }

  var kept = List<Offer>(), taken_land = Set<Int>(), taken_subsidy = Set<Int>()
  for at, offer in ranked {
    invariant every chosen in kept { ranked[..at].has(chosen) }
    invariant every earlier in ranked[..at] { is_matched_by(earlier, kept) }
    invariant every i in taken_land {
      any chosen in kept { chosen.land == i }
    }

    invariant every j in taken_subsidy {
      any chosen in kept { chosen.subsidy == j }
    }

    if taken_land.has(offer.land) or taken_subsidy.has(offer.subsidy) { continue }
    taken_land.add(offer.land)
    taken_subsidy.add(offer.subsidy)
    kept.push(offer)
  }

  kept
}

// There's a confirmed offer for each pair that's said to be the same, if both its holdings were
// read.
spec fn confirms_all(offered: [Offer], land: Side, subsidy: Side, verdicts: Verdicts) -> Bool {
  every ids, verdict in verdicts.by_pair {
    if verdict is :same
        and land.position_of(ids.land) is some(i)
        and subsidy.position_of(ids.subsidy) is some(j) {
      any offer in offered {
        offer.is_confirmed and offer.land == i and offer.subsidy == j
      }
    }
  }
}

pub spec fn has_own_evidence(offer: Offer, owners: [Profile], claimants: [Profile]) -> Bool {
  offer.land < owners.size
    and offer.subsidy < claimants.size
    and evidence.in_full(owners[offer.land], claimants[offer.subsidy]) == offer.evidence
}

// An offer has a clerk's word for it, or else is undecided and scores enough for a near miss.
pub spec fn follows(offer: Offer, verdict: Verdict?) -> Bool {
  if offer.is_confirmed {
    verdict is some(:same)
  } else {
    verdict is none and offer.evidence.score() >= 40
  }
}

pub spec fn is_matched_by(offer: Offer, kept: [Offer]) -> Bool {
  any chosen in kept {
    (chosen.land == offer.land or chosen.subsidy == offer.subsidy)
      and (chosen.is_confirmed
        or not offer.is_confirmed and chosen.evidence.score() >= offer.evidence.score())
  }
}
