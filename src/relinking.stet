// Works out how a village's links would change if one pair were decided the other way. Linking it
// all again for each pair would take too long, since a village can have thousands of doubts.
//
// Linking goes down a ranking of offers, and an offer's position there is its turn. The holdings of
// both lists are numbered together here, with the land register's first.
import ./offers { Offer }

// The turns at which a holding was offered a link, in order, and the one at which it was linked.
data History { turns: List<Size> = [], linked_at: Size? = none }

pub type Replay { ranked: [Offer], land_size: Size, histories: List<History> }

// `taken` are the offers that were kept from this ranking.
pub fn Replay.new(ranked: [Offer], taken: [Offer], land_size: Size, subsidy_size: Size) -> Replay {
  var partner: List<Size?> = List.filled(land_size, none)
  for offer in taken { partner[offer.land] = offer.subsidy }

  var histories = List.filled(land_size + subsidy_size, History {})
  for turn, offer in ranked {
    if not offer.is_link() { break }  // The rest are near misses, which take no link's holding.
    for holding in holdings_of(offer, land_size) {
      histories[holding].turns.push(turn)
      if partner[offer.land] == offer.subsidy { histories[holding].linked_at = turn }
    }
  }

  Replay { ranked, land_size, histories }
}

fn holdings_of(offer: Offer, land_size: Size) -> [Int; 2] {
  [offer.land, land_size + offer.subsidy]
}

// How many more links there would be if this offer, which was taken, were decided the other way.
// That's negative if there would be fewer.
pub fn Replay.more_links_if_reversed(self, taken: Offer) -> Int {
  claim taken.is_link() or result == 1

  // Neither holding of a near miss is linked, so linking them takes no other's partner.
  if taken.is_link() { @more_links_without(taken) } else { 1 }
}

// Goes down the ranking again from this link's turn, as if it hadn't been offered. An offer can
// only end differently if one of its holdings is free that wasn't by then, or the other way round.
// There are never more than two such holdings, so nearly all turns are skipped.
fn Replay.more_links_without(self, parted: Offer) -> Int {
  var turn = @histories[parted.land].linked_at else panic("a link was offered at some turn")
  var changed: List<Int> = holdings_of(parted, @land_size), more_links = -1

  while changed.filter_map(holding => @histories[holding].turn_after(turn)).min() is some(next) {
    turn = next
    holdings = holdings_of(@ranked[turn], @land_size)
    was_link = @histories[holdings[0]].linked_at == turn
    is_link = holdings.all(holding => @histories[holding].was_free_at(turn) != changed.has(holding))
    if is_link == was_link { continue }

    more_links += if is_link { 1 } else { -1 }
    for holding in holdings {
      if changed.find(holding) is some(at) { _ = changed.remove(at) } else { changed.push(holding) }
    }
  }

  more_links
}

fn History.turn_after(self, turn: Size) -> Size? {
  @turns.get(@turns.partition_point(other => other <= turn))
}

fn History.was_free_at(self, turn: Size) -> Bool { not (@linked_at is some(at) and at < turn) }
