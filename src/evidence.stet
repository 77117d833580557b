// Scores the evidence that two holdings are one farm, out of 100 points.
import unicode
import ./holding { Hectares, Holding }
import ./names { Name, Percent }

// Identical parcels are enough for a link, since an owner and a tenant may register the same farm.
// A name and a size aren't enough if the parcels differ, since a village has namesakes.
const parcel_points = 55
const name_points = 30
const size_points = 15

// A missing fact is weaker than one that agrees, and stronger than one that doesn't.
const unknown_parcel_points = 20
const unknown_size_points = 5

pub const near_miss_score = 40
pub const link_score = 55
pub const sure_score = 80

// A holding, prepared for comparing.
pub type Profile {
  parcels: Set<Text>,
  shared_parcels: Set<Text>,  // Its list gives these to other holdings too.
  name: Name,
  hectares: Hectares?,
}

// How well each fact agrees, or none if either register lacks it.
pub data Evidence { parcels: Percent?, name: Percent, size: Percent? }

// Prepares one register's list of a village. A parcel that it gives to several holdings, such as a
// common pasture or a placeholder, identifies none of them and is set apart.
pub fn profiles(holdings: [Holding]) -> List<Profile> {
  claim result.size == holdings.size

  var holders = Map<Text, Int>()
  for holding in holdings {
    for parcel in parcel_keys(holding) { holders.increment(parcel) }
  }

  holdings.map(holding => Profile {
    parcels: parcel_keys(holding).filter(parcel => holders.get(parcel) == 1),
    shared_parcels: parcel_keys(holding).filter(parcel => holders.get(parcel) != 1),
    name: Name(holding.holder else ""),
    hectares: holding.hectares,
  })
}

// The positions of each two holdings that have a parcel which neither list gives to another.
pub fn with_common_parcel(owners: [Profile], claimants: [Profile]) -> Set<(Size, Size)> {
  var owner_of = Map<Text, Size>()
  for i, owner in owners {
    for parcel in owner.parcels { owner_of[parcel] = i }
  }

  var pairs = Set<(Size, Size)>()
  for j, claimant in claimants {
    for parcel in claimant.parcels {
      if owner_of.get(parcel) is some(i) { pairs.add((i, j)) }
    }
  }

  pairs
}

fn parcel_keys(holding: Holding) -> Set<Text> {
  Set.of(holding.parcels.map(parcel => parcel_key(parcel)).filter(key => not key.is_empty()))
}

// "AB-012/3" and "ab12.3" are one parcel, but "12/3" and "1/23" aren't, so a gap only matters
// between two numbers.
fn parcel_key(written: Str) -> Text {
  text = with_ascii_digits(names.visible(written))

  // Without a space, "12²" would be made plain as 122.
  spaced = runs(text, c => unicode.category(c) is :other_number).join(" ")

  var parts = List<Text>()
  for word in names.plain_words(spaced) {
    for part in runs(word, c => c.is_digit()) {
      // Zeros before a letter only pad it, as in "0A".
      while not part[0].is_digit() and parts.last() is some("0") { _ = parts.pop() }
      parts.push(without_leading_zeros(part))
    }
  }

  var key = ""
  for part in parts {
    if part[0].is_digit() and key.bytes.last() is some('0'..='9') { key.push('/') }
    key.add(part)
  }

  key
}

fn with_ascii_digits(text: Str) -> Text {
  if text.is_ascii() { return text }
  Text.from_chars(text.char_list().map(c => {
    if unicode.digit_value(c) is some(value) { Char('0' + u8(value)) } else { c }
  }))
}

// Cuts text wherever the test's answer changes.
fn runs(text: Str, is_of_kind: fn(Char) -> Bool) -> List<Text> {
  text.char_list().chunks_by(is_of_kind).map(run => Text.from_chars(run))
}

fn without_leading_zeros(part: Str) -> Text {
  if part.bytes.all(byte => byte == '0') { "0" } else { part[part.skip(0, "0")..] }
}

// The evidence for any pair, however low it scores.
pub fn in_full(a: Profile, b: Profile) -> Evidence {
  Evidence {
    parcels: parcel_agreement(a, b),
    name: names.likeness(a.name, b.name),
    size: size_agreement(a, b),
  }
}

// Returns none unless the pair scores at least enough for a near miss.
pub fn compare(a: Profile, b: Profile) -> Evidence? {
  spec full = Evidence {
    parcels: parcel_agreement(a, b),
    name: names.likeness(a.name, b.name),
    size: size_agreement(a, b),
  }

  // Skipping the names never loses a pair.
  claim (result is not none) == (full.score() >= 40)
  claim if result is some(found) { found == full }

  // Names are slow to compare, and most pairs would fall short even with the same name.
  at_best = Evidence { parcels: parcel_agreement(a, b), name: 100, size: size_agreement(a, b) }
  if at_best.score() < near_miss_score { return none }

  found = Evidence { ..at_best, name: names.likeness(a.name, b.name) }
  if found.score() < near_miss_score { none } else { found }
}

// The share of both holdings' parcels that the other one has too. One that they both have, but that
// either shares with a neighbor, is neither for nor against them.
fn parcel_agreement(a: Profile, b: Profile) -> Percent? {
  of_a = a.parcels.size - b.shared_parcels.count(parcel => a.parcels.has(parcel))
  of_b = b.parcels.size - a.shared_parcels.count(parcel => b.parcels.has(parcel))
  if of_a == 0 or of_b == 0 { return none }
  in_common = a.parcels.count(parcel => b.parcels.has(parcel))
  100 * 2 * in_common / (of_a + of_b)
}

// The smaller size as a share of the larger. Registers write 0 for a size that they don't know.
fn size_agreement(a: Profile, b: Profile) -> Percent? {
  (one, other) = (try a.hectares, try b.hectares)
  if one == 0.0 or other == 0.0 { return none }
  ratio = min(one, other) / max(one, other)
  (100.0 * ratio).round().to_int(0, 100) else panic("the smaller size is at most the larger")
}

pub fn Evidence.score(self) -> Int {
  claim 0 <= result <= 100

  // Identical parcels always make a link, and wholly different ones never do.
  claim if @parcels == 100 { result >= 55 }
  claim if @parcels == 0 { result < 55 }

  // Without parcels, a link is never sure, and there's none unless the names are alike.
  claim if @parcels is none { result < 80 }
  claim if @parcels is none and @name <= 50 { result < 40 }

  parcels = @parcels.map(percent => parcel_points * percent / 100) else unknown_parcel_points
  size = @size.map(percent => above_half(percent, size_points)) else unknown_size_points
  parcels + above_half(@name, name_points) + size
}

// Neighbors' names and sizes often agree by half, so points only begin there.
fn above_half(agreement: Percent, points: Percent) -> Int { points * max(agreement - 50, 0) / 50 }
