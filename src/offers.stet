// Finds the holdings of a village that might be paired, and chooses among rivals.
import ./decisions { Verdict }
import ./evidence { Evidence, Profile, link_score }

// Two holdings that might be one farm, by their positions in the land list and the subsidy list.
pub data Offer {
  land: Size,
  subsidy: Size,
  evidence: Evidence,
  is_confirmed: Bool = false,  // A clerk has said that they're the same.
}

// Whether it makes a link if it's taken.
pub fn Offer.is_link(self) -> Bool {
  claim result == (@is_confirmed or @evidence.score() >= 55)

  @is_confirmed or @evidence.score() >= link_score
}

// A clerk's word comes ahead of any score.
pub fn Offer.rank(self) -> Int {
  if @is_confirmed { 101 } else { @evidence.score() }
}

pub fn candidates(owners: [Profile], claimants: [Profile]) -> List<Offer> {
  claim every offer in result {
    has_own_evidence(offer, owners, claimants) and follows(offer, none)
  }

  claim every i, owner in owners {
    every j, claimant in claimants {
      if evidence.compare(owner, claimant) is some(found) {
        result.has(Offer { land: i, subsidy: j, evidence: found })
      }
    }
  }

  var offered = List<Offer>()
  for i, owner in owners {
    for j, claimant in claimants {
      found = evidence.compare(owner, claimant) else continue
      offered.push(Offer { land: i, subsidy: j, evidence: found })
    }
  }

  offered
}

// Goes down the ranking, and keeps each offer whose holdings are both still free.
pub fn one_to_one(ranked: [Offer]) -> List<Offer> {
  proved require every later in 0..ranked.size {
    every earlier in 0..later { ranked[earlier].rank() >= ranked[later].rank() }
  }

  claim every offer in result { ranked.has(offer) }
  claim result.all_distinct(offer => offer.land) and result.all_distinct(offer => offer.subsidy)

  // An offer is only passed over if one of its holdings is in another that's at least as good.
  claim every offer in ranked { is_matched_by(offer, result) }

  var kept = List<Offer>(), taken_land = Set<Int>(), taken_subsidy = Set<Int>()
  for at, offer in ranked {
    invariant every chosen in kept { ranked[..at].has(chosen) }
    invariant every earlier in ranked[..at] { is_matched_by(earlier, kept) }
    invariant every i in taken_land {
      any chosen in kept { chosen.land == i }
    }

    invariant every j in taken_subsidy {
      any chosen in kept { chosen.subsidy == j }
    }

    if taken_land.has(offer.land) or taken_subsidy.has(offer.subsidy) { continue }
    taken_land.add(offer.land)
    taken_subsidy.add(offer.subsidy)
    kept.push(offer)
  }

  kept
}

pub spec fn has_own_evidence(offer: Offer, owners: [Profile], claimants: [Profile]) -> Bool {
  offer.land < owners.size
    and offer.subsidy < claimants.size
    and evidence.in_full(owners[offer.land], claimants[offer.subsidy]) == offer.evidence
}

// An offer has a clerk's word for it, or else is undecided and scores enough for a near miss.
pub spec fn follows(offer: Offer, verdict: Verdict?) -> Bool {
  if offer.is_confirmed {
    verdict is some(:same)
  } else {
    verdict is none and offer.evidence.score() >= 40
  }
}

pub spec fn is_matched_by(offer: Offer, kept: [Offer]) -> Bool {
  any chosen in kept {
    (chosen.land == offer.land or chosen.subsidy == offer.subsidy)
      and (chosen.is_confirmed
        or not offer.is_confirmed and chosen.evidence.score() >= offer.evidence.score())
  }
}
