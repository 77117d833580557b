// Decides which holdings of a village are the same farm in both registers.
import ./decisions { Verdicts, Ids, Verdict }
import ./evidence { Evidence, Profile, link_score, sure_score }
import ./holding { Holding }
import ./relinking

// Two holdings, by their positions in the land list and the subsidy list.
pub data Pair {
  land: Size,
  subsidy: Size,
  evidence: Evidence,
  is_confirmed: Bool = false,  // A clerk has said that they're the same.
}

// A pair that isn't a link is a near miss.
pub fn Pair.is_link(self) -> Bool {
  claim result == (@is_confirmed or @evidence.score() >= 55)

  @is_confirmed or @evidence.score() >= link_score
}

// A weak link or a near miss.
pub fn Pair.is_doubt(self) -> Bool {
  claim result == (not @is_confirmed and @evidence.score() < 80)

  not @is_confirmed and @evidence.score() < sure_score
}

// A clerk's word comes ahead of any score.
fn Pair.rank(self) -> Int {
  if @is_confirmed { 101 } else { @evidence.score() }
}

// A decision, with the positions of those of its holdings that were read.
pub data Located { ids: Ids, verdict: Verdict, land: Size?, subsidy: Size? }

pub fn Located.is_applied(self) -> Bool { @land is not none and @subsidy is not none }

pub type Linkage {
  pub readonly land: List<Holding>,
  pub readonly subsidy: List<Holding>,
  pub readonly pairs: List<Pair>,
  pub readonly more_links_if_reversed: List<Int>,  // one for each pair
  pub readonly located: List<Located>,
  with_common_parcel: Set<(Size, Size)>,  // whether or not they're paired
}
  claim every pair in @pairs { pair.land < @land.size and pair.subsidy < @subsidy.size }
  claim @more_links_if_reversed.size == @pairs.size
  claim every at, pair in @pairs { pair.is_link() or @more_links_if_reversed[at] == 1 }

  // Each holding is linked at most once.
  claim @pairs.all_distinct(pair => pair.land) and @pairs.all_distinct(pair => pair.subsidy)
  claim @pairs.size <= @land.size and @pairs.size <= @subsidy.size

pub fn link(
  land_list: [Holding],
  subsidy_list: [Holding],
  verdicts: Verdicts = Verdicts(),
) -> Linkage {
  claim is_permutation(result.land, land_list) and is_permutation(result.subsidy, subsidy_list)

  claim every pair in result.pairs {
    has_own_evidence(pair, evidence.profiles(result.land), evidence.profiles(result.subsidy))
  }

  // The best pairs win. Two undecided holdings that score 40 or more are only kept apart if one of
  // them is in a pair that's confirmed, or scores at least as much.
  claim every i, owner in evidence.profiles(result.land) {
    every j, claimant in evidence.profiles(result.subsidy) {
      if evidence.compare(owner, claimant) is some(offer)
          and verdicts.about(result.land[i].id, result.subsidy[j].id) is none {
        is_matched_by(Pair { land: i, subsidy: j, evidence: offer }, result.pairs)
      }
    }
  }

  // Every decision is recorded, and no other. It's applied just if both its holdings were read.
  claim records(result.located, verdicts, result.land, result.subsidy)

  // Two holdings that are said to be the same are linked to each other.
  claim every one in result.located {
    if one.is_applied() and one.verdict is :same {
      any pair in result.pairs {
        pair.is_link()
          and result.land[pair.land].id == one.ids.land
          and result.subsidy[pair.subsidy].id == one.ids.subsidy
      }
    }
  }

  // Two that are said to be different are never paired, and a pair is confirmed just if it's said
  // to be the same.
  claim every pair in result.pairs {
    follows(pair, verdicts.about(result.land[pair.land].id, result.subsidy[pair.subsidy].id))
  }

  // Ties go to the lowest ids, and not to whichever holding a server happened to send first.
  land = land_list.sorted_by(holding => holding.id[..])
  subsidy = subsidy_list.sorted_by(holding => holding.id[..])

  located = locate(verdicts, land, subsidy)
  (owners, claimants) = (evidence.profiles(land), evidence.profiles(subsidy))
  var ranked = offers(land, subsidy, owners, claimants, verdicts, located)
  ranked.sort_by_int(pair => -pair.rank())
  pairs = one_to_one(ranked)

  // A confirmed pair could only lose to another with one of its holdings, and there's no such
  // rival.
  prove every offer in ranked {
    if offer.is_confirmed {
      any pair in pairs {
        pair.is_confirmed
          and land[pair.land].id == land[offer.land].id
          and subsidy[pair.subsidy].id == subsidy[offer.subsidy].id
      }
    }
  }

  proof pigeonhole_in_range(pairs, pair => pair.land, 0, land.size)
  proof pigeonhole_in_range(pairs, pair => pair.subsidy, 0, subsidy.size)
  more_links_if_reversed = relinking.more_links_if_reversed(ranked, pairs, land.size, subsidy.size)
  with_common_parcel = evidence.with_common_parcel(owners, claimants)
  Linkage { land, subsidy, pairs, more_links_if_reversed, located, with_common_parcel }
}

// The pairs that are said to be the same, and the undecided ones that score 40 or more.
fn offers(
  land: [Holding],
  subsidy: [Holding],
  owners: [Profile],
  claimants: [Profile],
  verdicts: Verdicts,
  located: [Located],
) -> List<Pair> {
  proved require owners.size == land.size and claimants.size == subsidy.size
  proved require records(located, verdicts, land, subsidy)

  claim every pair in result {
    has_own_evidence(pair, owners, claimants)
      and follows(pair, verdicts.about(land[pair.land].id, subsidy[pair.subsidy].id))
  }

  claim every i, owner in owners {
    every j, claimant in claimants {
      if evidence.compare(owner, claimant) is some(offer)
          and verdicts.about(land[i].id, subsidy[j].id) is none {
        result.has(Pair { land: i, subsidy: j, evidence: offer })
      }
    }
  }

  claim every one in located {
    if one.is_applied() and one.verdict is :same {
      any pair in result {
        pair.is_confirmed and one.land == pair.land and one.subsidy == pair.subsidy
      }
    }
  }

  var pairs = candidates(owners, claimants)
  pairs.retain(pair => verdicts.about(land[pair.land].id, subsidy[pair.subsidy].id) is none)
  pairs + confirmed(located, owners, claimants)
}

fn locate(verdicts: Verdicts, land: [Holding], subsidy: [Holding]) -> List<Located> {
  claim records(result, verdicts, land, subsidy)

  (in_land, in_subsidy) = (positions(land), positions(subsidy))
  verdicts.by_pair.map((ids, verdict) => {
    Located { ids, verdict, land: in_land.get(ids.land), subsidy: in_subsidy.get(ids.subsidy) }
  })
}

fn positions(holdings: [Holding]) -> Map<Text, Size> {
  claim every id, at in result { at < holdings.size and holdings[at].id == id }
  claim every holding in holdings { result.has(holding.id) }

  var by_id = Map<Text, Size>()
  for at, holding in holdings { by_id[holding.id] = at }
  by_id
}

fn confirmed(located: [Located], owners: [Profile], claimants: [Profile]) -> List<Pair> {
  claim every pair in result {
    pair.is_confirmed and has_own_evidence(pair, owners, claimants) and any one in located {
      one.verdict is :same and one.land == pair.land and one.subsidy == pair.subsidy
    }
  }

  claim every one in located {
    if one.is_applied() and one.verdict is :same {
      any pair in result { one.land == pair.land and one.subsidy == pair.subsidy }
    }
  }

  located.filter_map(decision => {
    if decision.verdict is :different { return none }
    (i, j) = (try decision.land, try decision.subsidy)
    found = evidence.in_full(owners[i], claimants[j])
    Pair { land: i, subsidy: j, evidence: found, is_confirmed: true }
  })
}

fn candidates(owners: [Profile], claimants: [Profile]) -> List<Pair> {
  claim every pair in result {
    has_own_evidence(pair, owners, claimants) and follows(pair, none)
  }

  claim every i, owner in owners {
    every j, claimant in claimants {
      if evidence.compare(owner, claimant) is some(offer) {
        result.has(Pair { land: i, subsidy: j, evidence: offer })
      }
    }
  }

  var pairs = List<Pair>()
  for i, owner in owners {
    for j, claimant in claimants {
      found = evidence.compare(owner, claimant) else continue
      pairs.push(Pair { land: i, subsidy: j, evidence: found })
    }
  }

  pairs
}

// Goes down the ranking, and keeps each pair whose holdings are both still free.
fn one_to_one(ranked: [Pair]) -> List<Pair> {
  proved require every later in 0..ranked.size {
    every earlier in 0..later { ranked[earlier].rank() >= ranked[later].rank() }
  }

  claim every pair in result { ranked.has(pair) }
  claim result.all_distinct(pair => pair.land) and result.all_distinct(pair => pair.subsidy)

  // A candidate is only passed over if one of its holdings is in a pair that's at least as good.
  claim every pair in ranked { is_matched_by(pair, result) }

  var kept = List<Pair>(), taken_land = Set<Int>(), taken_subsidy = Set<Int>()
  for at, pair in ranked {
    invariant every chosen in kept { ranked[..at].has(chosen) }
    invariant every earlier in ranked[..at] { is_matched_by(earlier, kept) }
    invariant every i in taken_land {
      any chosen in kept { chosen.land == i }
    }

    invariant every j in taken_subsidy {
      any chosen in kept { chosen.subsidy == j }
    }

    if taken_land.has(pair.land) or taken_subsidy.has(pair.subsidy) { continue }
    taken_land.add(pair.land)
    taken_subsidy.add(pair.subsidy)
    kept.push(pair)
  }

  kept
}

spec fn has_own_evidence(pair: Pair, owners: [Profile], claimants: [Profile]) -> Bool {
  pair.land < owners.size
    and pair.subsidy < claimants.size
    and evidence.in_full(owners[pair.land], claimants[pair.subsidy]) == pair.evidence
}

// A pair has a clerk's word for it, or else is undecided and scores enough for a near miss.
spec fn follows(pair: Pair, verdict: Verdict?) -> Bool {
  if pair.is_confirmed {
    verdict is some(:same)
  } else {
    verdict is none and pair.evidence.score() >= 40
  }
}

pub spec fn records(
  located: [Located],
  verdicts: Verdicts,
  land: [Holding],
  subsidy: [Holding],
) -> Bool {
  located.size == verdicts.by_pair.size and every at, one in located {
    one.ids == verdicts.by_pair.key_at(at)
      and one.verdict == verdicts.by_pair.value_at(at)
      and is_place_of(one.ids.land, one.land, land)
      and is_place_of(one.ids.subsidy, one.subsidy, subsidy)
  }
}

spec fn is_place_of(id: Str, place: Size?, holdings: [Holding]) -> Bool {
  at = place else return holdings.all(holding => holding.id != id)
  at < holdings.size and holdings[at].id == id
}

spec fn is_matched_by(offer: Pair, kept: [Pair]) -> Bool {
  any chosen in kept {
    (chosen.land == offer.land or chosen.subsidy == offer.subsidy)
      and (chosen.is_confirmed
        or not offer.is_confirmed and chosen.evidence.score() >= offer.evidence.score())
  }
}

pub fn Linkage.link_count(self) -> Size {
  claim result <= @land.size and result <= @subsidy.size

  @pairs.count(pair => pair.is_link())
}

// Why a clerk should look at an undecided pair.
pub type OpenReason = weak_link | near_miss | common_parcel

// The undecided pairs that a clerk should look at, by their holdings' positions.
pub fn Linkage.open_pairs(self) -> Map<(Size, Size), OpenReason> {
  links = @pairs.filter(pair => pair.is_link())
  linked_land = Set.of(links.map(pair => pair.land))
  linked_subsidy = Set.of(links.map(pair => pair.subsidy))
  decided = Set.of(@located.filter_map(one => (try one.land, try one.subsidy)))

  var open = Map<(Size, Size), OpenReason>()
  for (i, j) in @with_common_parcel {
    if linked_land.has(i) or linked_subsidy.has(j) or decided.has((i, j)) { continue }
    open[(i, j)] = :common_parcel
  }

  // A near miss may have a common parcel too, and is then shown as a near miss.
  for pair in @pairs {
    if not pair.is_doubt() { continue }
    open[(pair.land, pair.subsidy)] = if pair.is_link() { :weak_link } else { :near_miss }
  }

  open
}
