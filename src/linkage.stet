// Decides which holdings of a village are the same farm in both registers.
import ./decisions { Ids, Verdict, Verdicts }
import ./evidence { sure_score }
import ./holding { Holding }
import ./offers { Offer, follows, has_own_evidence, is_matched_by }
import ./relinking { Replay }
import ./side { Side, is_place_of }

// An offer that was taken. One that isn't a link is a near miss.
pub data Pair {
  offer: Offer,
  more_links_if_reversed: Int,  // in its village, if this pair alone were decided the other way
}

pub fn Pair.is_link(self) -> Bool {
  claim result == (@offer.is_confirmed or @offer.evidence.score() >= 55)

  @offer.is_link()
}

// A weak link or a near miss.
pub fn Pair.is_doubt(self) -> Bool {
  claim result == (not @offer.is_confirmed and @offer.evidence.score() < 80)

  not @offer.is_confirmed and @offer.evidence.score() < sure_score
}

// A decision, with the positions of those of its holdings that were read.
pub data Located { ids: Ids, verdict: Verdict, land: Size?, subsidy: Size? }

pub fn Located.is_applied(self) -> Bool { @land is not none and @subsidy is not none }

pub type Linkage {
  pub readonly land: List<Holding>,
  pub readonly subsidy: List<Holding>,
  pub readonly pairs: List<Pair>,
  pub readonly located: List<Located>,
  with_common_parcel: Set<(Size, Size)>,  // whether or not they're paired
}
  claim every pair in @pairs {
    pair.offer.land < @land.size and pair.offer.subsidy < @subsidy.size
  }
  claim every pair in @pairs { pair.is_link() or pair.more_links_if_reversed == 1 }

  // Each holding is linked at most once.
  claim @pairs.all_distinct(pair => pair.offer.land)
    and @pairs.all_distinct(pair => pair.offer.subsidy)
  claim @pairs.size <= @land.size and @pairs.size <= @subsidy.size

pub fn link(
  land_list: [Holding],
  subsidy_list: [Holding],
  verdicts: Verdicts = Verdicts(),
) -> Linkage {
  claim is_permutation(result.land, land_list) and is_permutation(result.subsidy, subsidy_list)

  claim every pair in result.pairs {
    has_own_evidence(pair.offer, evidence.profiles(result.land), evidence.profiles(result.subsidy))
  }

  // The best pairs win. Two undecided holdings that score 40 or more are only kept apart if one of
  // them is in a pair that's confirmed, or scores at least as much.
  claim every i, owner in evidence.profiles(result.land) {
    every j, claimant in evidence.profiles(result.subsidy) {
      if evidence.compare(owner, claimant) is some(found)
          and verdicts.about(result.land[i].id, result.subsidy[j].id) is none {
        is_matched_by(
          Offer { land: i, subsidy: j, evidence: found },
          result.pairs.map(pair => pair.offer),
        )
      }
    }
  }

  // Every decision is recorded, and no other. It's applied just if both its holdings were read.
  claim records(result.located, verdicts, result.land, result.subsidy)

  // Two holdings that are said to be the same are linked to each other.
  claim every one in result.located {
    if one.is_applied() and one.verdict is :same {
      any pair in result.pairs {
        pair.is_link()
          and result.land[pair.offer.land].id == one.ids.land
          and result.subsidy[pair.offer.subsidy].id == one.ids.subsidy
      }
    }
  }

  // Two that are said to be different are never paired, and a pair is confirmed just if it's said
  // to be the same.
  claim every pair in result.pairs {
    follows(
      pair.offer,
      verdicts.about(result.land[pair.offer.land].id, result.subsidy[pair.offer.subsidy].id),
    )
  }

  // Ties go to the lowest ids, and not to whichever holding a server happened to send first.
  land = land_list.sorted_by(holding => holding.id[..])
  subsidy = subsidy_list.sorted_by(holding => holding.id[..])

  (owners, claimants) = (Side(land), Side(subsidy))
  ranked = offers.ranked(owners, claimants, verdicts)
  taken = offers.one_to_one(ranked)

  // A confirmed offer could only lose to another with one of its holdings, and there's no such
  // rival.
  prove every offer in ranked {
    if offer.is_confirmed {
      any chosen in taken {
        chosen.is_confirmed
          and land[chosen.land].id == land[offer.land].id
          and subsidy[chosen.subsidy].id == subsidy[offer.subsidy].id
      }
    }
  }

  proof pigeonhole_in_range(taken, offer => offer.land, 0, land.size)
  proof pigeonhole_in_range(taken, offer => offer.subsidy, 0, subsidy.size)
  replay = Replay(ranked, taken, land.size, subsidy.size)
  pairs =
    taken.map(offer => Pair { offer, more_links_if_reversed: replay.more_links_if_reversed(offer) })
  prove pairs.map(pair => pair.offer) == taken

  located = locate(verdicts, owners, claimants)
  with_common_parcel = evidence.with_common_parcel(owners.profiles, claimants.profiles)
  Linkage { land, subsidy, pairs, located, with_common_parcel }
}

fn locate(verdicts: Verdicts, land: Side, subsidy: Side) -> List<Located> {
  claim records(result, verdicts, land.holdings, subsidy.holdings)

  verdicts.by_pair.map((ids, verdict) => {
    Located {
      ids,
      verdict,
      land: land.position_of(ids.land),
      subsidy: subsidy.position_of(ids.subsidy),
    }
  })
}

spec fn records(
  located: [Located],
  verdicts: Verdicts,
  land: [Holding],
  subsidy: [Holding],
) -> Bool {
  located.size == verdicts.by_pair.size and every at, one in located {
    one.ids == verdicts.by_pair.key_at(at)
      and one.verdict == verdicts.by_pair.value_at(at)
      and is_place_of(one.ids.land, one.land, land)
      and is_place_of(one.ids.subsidy, one.subsidy, subsidy)
  }
}

pub fn Linkage.link_count(self) -> Size {
  claim result <= @land.size and result <= @subsidy.size

  @pairs.count(pair => pair.is_link())
}

// Why a clerk should look at an undecided pair.
pub type OpenReason = weak_link | near_miss | common_parcel

// The undecided pairs that a clerk should look at, by their holdings' positions.
pub fn Linkage.open_pairs(self) -> Map<(Size, Size), OpenReason> {
  links = @pairs.filter(pair => pair.is_link())
  linked_land = Set.of(links.map(pair => pair.offer.land))
  linked_subsidy = Set.of(links.map(pair => pair.offer.subsidy))
  decided = Set.of(@located.filter_map(one => (try one.land, try one.subsidy)))

  var open = Map<(Size, Size), OpenReason>()
  for (i, j) in @with_common_parcel {
    if linked_land.has(i) or linked_subsidy.has(j) or decided.has((i, j)) { continue }
    open[(i, j)] = :common_parcel
  }

  // A near miss may have a common parcel too, and is then shown as a near miss.
  for pair in @pairs {
    if not pair.is_doubt() { continue }
    positions = (pair.offer.land, pair.offer.subsidy)
    open[positions] = if pair.is_link() { :weak_link } else { :near_miss }
  }

  open
}
