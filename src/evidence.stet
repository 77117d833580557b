// Scores the evidence that two holdings are one farm, out of 100 points.
import ./holding { Hectares, Holding }
import ./names { Name, Percent }
import ./parcels { parcel_keys }

// Identical parcels are enough for a link, since an owner and a tenant may register the same farm.
// A name and a size aren't enough if the parcels differ, since a village has namesakes.
const parcel_points = 55
const name_points = 30
const size_points = 15

// A missing fact is weaker than one that agrees, and stronger than one that doesn't.
const unknown_parcel_points = 20
const unknown_size_points = 5

pub const near_miss_score = 40
pub const link_score = 55
pub const sure_score = 80

// A holding, prepared for comparing.
pub type Profile {
  parcels: Set<Text>,
  shared_parcels: Set<Text>,  // Its list gives these to other holdings too.
  name: Name,
  hectares: Hectares?,
}

// How well each fact agrees, or none if either register lacks it.
pub data Evidence { parcels: Percent?, name: Percent, size: Percent? }

// Prepares one register's list of a village. A parcel that it gives to several holdings, such as a
// common pasture or a placeholder, identifies none of them and is set apart.
pub fn profiles(holdings: [Holding]) -> List<Profile> {
  claim result.size == holdings.size

  keys = holdings.map(holding => parcel_keys(holding.parcels))
  var holders = Map<Text, Int>()
  for of_holding in keys {
    for parcel in of_holding { holders.increment(parcel) }
  }

  List.filled_by(holdings.size, i => Profile {
    parcels: keys[i].filter(parcel => holders.get(parcel) == 1),
    shared_parcels: keys[i].filter(parcel => holders.get(parcel) != 1),
    name: Name(holdings[i].holder else ""),
    hectares: holdings[i].hectares,
  })
}

// The positions of each two holdings that have a parcel which neither list gives to another.
pub fn with_common_parcel(owners: [Profile], claimants: [Profile]) -> Set<(Size, Size)> {
  var owner_of = Map<Text, Size>()
  for i, owner in owners {
    for parcel in owner.parcels { owner_of[parcel] = i }
  }

  var pairs = Set<(Size, Size)>()
  for j, claimant in claimants {
    for parcel in claimant.parcels {
      if owner_of.get(parcel) is some(i) { pairs.add((i, j)) }
    }
  }

  pairs
}

// The evidence for any pair, however low it scores.
pub fn in_full(a: Profile, b: Profile) -> Evidence {
  Evidence {
    parcels: parcel_agreement(a, b),
    name: names.likeness(a.name, b.name),
    size: size_agreement(a, b),
  }
}

// Returns none unless the pair scores at least enough for a near miss.
pub fn compare(a: Profile, b: Profile) -> Evidence? {
  spec full = Evidence {
    parcels: parcel_agreement(a, b),
    name: names.likeness(a.name, b.name),
    size: size_agreement(a, b),
  }

  // Skipping the names never loses a pair.
  claim (result is not none) == (full.score() >= 40)
  claim if result is some(found) { found == full }

  // Names are slow to compare, and most pairs would fall short even with the same name.
  at_best = Evidence { parcels: parcel_agreement(a, b), name: 100, size: size_agreement(a, b) }
  if at_best.score() < near_miss_score { return none }

  found = Evidence { ..at_best, name: names.likeness(a.name, b.name) }
  if found.score() < near_miss_score { none } else { found }
}

// The share of both holdings' parcels that the other one has too. One that they both have, but that
// either shares with a neighbor, is neither for nor against them.
fn parcel_agreement(a: Profile, b: Profile) -> Percent? {
  of_a = a.parcels.size - b.shared_parcels.count(parcel => a.parcels.has(parcel))
  of_b = b.parcels.size - a.shared_parcels.count(parcel => b.parcels.has(parcel))
  if of_a == 0 or of_b == 0 { return none }
  in_common = a.parcels.count(parcel => b.parcels.has(parcel))
  100 * 2 * in_common / (of_a + of_b)
}

// The smaller size as a share of the larger. Registers write 0 for a size that they don't know.
fn size_agreement(a: Profile, b: Profile) -> Percent? {
  (one, other) = (try a.hectares, try b.hectares)
  if one == 0.0 or other == 0.0 { return none }
  ratio = min(one, other) / max(one, other)
  (100.0 * ratio).round().to_int(0, 100) else panic("the smaller size is at most the larger")
}

pub fn Evidence.score(self) -> Int {
  claim 0 <= result <= 100

  // Identical parcels always make a link, and wholly different ones never do.
  claim if @parcels == 100 { result >= 55 }
  claim if @parcels == 0 { result < 55 }

  // Without parcels, a link is never sure, and there's none unless the names are alike.
  claim if @parcels is none { result < 80 }
  claim if @parcels is none and @name <= 50 { result < 40 }

  parcels = @parcels.map(percent => parcel_points * percent / 100) else unknown_parcel_points
  size = @size.map(percent => above_half(percent, size_points)) else unknown_size_points
  parcels + above_half(@name, name_points) + size
}

// Neighbors' names and sizes often agree by half, so points only begin there.
fn above_half(agreement: Percent, points: Percent) -> Int { points * max(agreement - 50, 0) / 50 }
