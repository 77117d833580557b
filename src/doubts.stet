// Finds the pairs that may have been decided wrongly, and what each would do to the result.
import ./estimate { Basis, Outcome }
import ./evidence { link_score }
import ./holding { Holding }
import ./survey { Survey }

// A weak link or a near miss.
pub data Doubt {
  region: Text,
  village: Text,
  land: Holding,
  subsidy: Holding,
  score: Int,
  is_link: Bool,
  effect: Effect,
}

// What happens to a region's total if one pair is decided the other way. The holdings of a link
// that's parted may find other partners.
pub type Effect = moves(farms: Int) | loses_estimate | gains_estimate | still_withheld

// A region's outcome if it had this many more links, or fewer if it's negative.
pub fn outcome_with(basis: Basis, more_links: Int) -> Outcome {
  // Even a figure for links that might be wrong covers the farms that there would then be.
  claim if result is :estimated(farms) {
    farms.total() >= basis.tally.seen() - more_links + basis.farms_left_out
  }

  estimate.of_region(Basis { ..basis, tally: basis.tally.relinked(more_links) })
}

fn effect_of(basis: Basis, more_links: Int) -> Effect {
  match (estimate.of_region(basis), outcome_with(basis, more_links)) {
    (:estimated(now), :estimated(then)) => :moves(then.total() - now.total())
    (:estimated(_), :withheld(_)) => :loses_estimate
    (:withheld(_), :estimated(_)) => :gains_estimate
    (:withheld(_), :withheld(_)) => :still_withheld
  }
}

pub fn in_region(region: Survey) -> List<Doubt> {
  // There's one doubt for each undecided pair that scores below 80, and it's a weak link from 55
  // up.
  claim result.size == region.drawn.sum(village => {
    if village.finding is :counted(found) {
      found.pairs.count(pair => not pair.offer.is_confirmed and pair.offer.evidence.score() < 80)
    } else {
      0
    }
  })

  claim every doubt in result { doubt.score < 80 and doubt.is_link == (doubt.score >= 55) }

  // A near miss would add one link, and a weak link has the effect that was found for its own pair.
  claim every doubt in result {
    doubt.region == region.region
      and (doubt.is_link or doubt.effect == effect_of(region.basis(), 1))
  }

  claim every doubt in result {
    any village in region.drawn {
      village.code == doubt.village
        and village.finding is :counted(found)
        and any pair in found.pairs {
          identical(doubt.land, found.land[pair.offer.land])
            and identical(doubt.subsidy, found.subsidy[pair.offer.subsidy])
            and doubt.effect == effect_of(region.basis(), pair.more_links_if_reversed)
        }
    }
  }

  basis = region.basis()
  var doubts = List<Doubt>()
  for village in region.drawn {
    :counted(found) = village.finding else continue
    for pair in found.pairs {
      if not pair.is_doubt() { continue }
      doubts.push(Doubt {
        region: region.region,
        village: village.code,
        land: found.land[pair.offer.land],
        subsidy: found.subsidy[pair.offer.subsidy],
        score: pair.offer.evidence.score(),
        is_link: pair.is_link(),
        effect: effect_of(basis, pair.more_links_if_reversed),
      })
    }
  }

  doubts
}

// Whether there's an estimate at all matters more than any change to one.
fn Effect.weight(self) -> Int {
  match self {
    :loses_estimate | :gains_estimate => Int.max_value()
    :moves(farms) => farms.abs()
    :still_withheld => 0
  }
}

// Puts the largest effects first. Many of a region's doubts have the same effect, so among those
// the closest calls come first.
pub fn ranked(surveys: [Survey]) -> List<Doubt> {
  // No doubt is listed after one that matters less.
  claim every later in 0..result.size {
    every earlier in 0..later {
      not matters_more(result[later].effect, result[earlier].effect)
    }
  }

  // Just the doubts that would change something are listed.
  claim is_permutation(
    result,
    surveys.flat_map(region => in_region(region)).filter(doubt => changes_something(doubt.effect)),
  )

  surveys
    .flat_map(region => in_region(region))
    .filter(doubt => doubt.effect.weight() > 0)
    .sorted_by(doubt => (-doubt.effect.weight(), (doubt.score - link_score).abs()))
}

spec fn changes_something(effect: Effect) -> Bool { effect is not :still_withheld | :moves(0) }

spec fn matters_more(one: Effect, other: Effect) -> Bool {
  match (one, other) {
    (:moves(a), :moves(b)) => a.abs() > b.abs()
    (:loses_estimate | :gains_estimate, :moves(b)) => b.abs() < Int.max_value()
    else => false
  }
}
