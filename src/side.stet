// One register's list of a village, prepared for linking.
import ./evidence { Profile }
import ./holding { Holding }

pub type Side {
  pub readonly holdings: [Holding],
  pub readonly profiles: List<Profile>,
  positions: Map<Text, Size>,  // by id
}
  claim @profiles.size == @holdings.size
  claim every id, at in @positions { at < @holdings.size and @holdings[at].id == id }
  claim every holding in @holdings { @positions.has(holding.id) }

pub fn Side.new(holdings: [Holding]) -> Side {
  claim identical(result.holdings, holdings)
  claim identical(result.profiles, evidence.profiles(holdings))

  var positions = Map<Text, Size>()
  for at, holding in holdings { positions[holding.id] = at }
  Side { holdings, profiles: evidence.profiles(holdings), positions }
}

// Returns none if that holding wasn't read.
pub fn Side.position_of(self, id: Str) -> Size? {
  claim is_place_of(id, result, @holdings)

  @positions.get(id)
}

pub spec fn is_place_of(id: Str, place: Size?, holdings: [Holding]) -> Bool {
  at = place else return holdings.all(holding => holding.id != id)
  at < holdings.size and holdings[at].id == id
}
