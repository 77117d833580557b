import ./examples { Sketch, verdicts_of, farm, sketched }

fn linked_ids(found: Linkage) -> List<Text> {
  found.pairs
    .filter(pair => pair.is_link())
    .map(pair => "{found.land[pair.offer.land].id}={found.subsidy[pair.offer.subsidy].id}")
}

test "a holding with two possible partners is linked to the better one" {
  land = [farm("L1", "Ana Petrova", 2.0, ["1", "2"])]
  subsidy = [farm("S1", "Ana Petrova", 2.0), farm("S2", "Ana Petrova", 2.0, ["1", "2"])]
  expect linked_ids(link(land, subsidy)) == ["L1=S2"]
}

test "namesakes who tie are paired off by their ids" {
  land = [farm("L2", "Ana Petrova", 2.0), farm("L1", "Ana Petrova", 2.0)]
  subsidy = ["S3", "S1", "S2"].map(id => farm(id, "Ana Petrova", 2.0))
  expect linked_ids(link(land, subsidy)) == ["L1=S1", "L2=S2"]
}

test "a near miss is kept, but isn't a link" {
  found = link([farm("L1", "Ana Petrova", 2.0, ["1"])], [farm("S1", "Ana Petrova", 2.0, ["2"])])
  expect found.pairs.size == 1 and found.link_count() == 0
}

test "a score of 55 is a link, and 54 is a near miss" {
  owner = farm("L1", "Ana Petrova", 2.0, ["1"])
  tenant = farm("S1", "Boris Iliev", 1.0, ["1"])
  namesake = farm("S1", "Ana Petrova", 1.3)
  expect link([owner], [tenant]).pairs.map(pair => (pair.offer.evidence.score(), pair.is_link()))
    == [(55, true)]
  expect link([owner], [namesake]).pairs.map(pair => (pair.offer.evidence.score(), pair.is_link()))
    == [(54, false)]
}

test "an empty list links nothing" {
  expect link([], [farm("S1", "Ana Petrova", 2.0)]).pairs.is_empty()
}

test "the order of the lists doesn't matter" (a: List<Sketch>, b: List<Sketch>) {
  (land, subsidy) = (sketched("", a), sketched("", b))
  expect linked_ids(link(land.reversed(), subsidy.reversed())) == linked_ids(link(land, subsidy))
}

test "no two holdings would both be better off with each other" (a: List<Sketch>, b: List<Sketch>) {
  found = link(sketched("", a), sketched("", b))
  for i, owner in evidence.profiles(found.land) {
    for j, claimant in evidence.profiles(found.subsidy) {
      offer = evidence.compare(owner, claimant) else continue
      expect found.pairs.any(pair => {
        (pair.offer.land == i or pair.offer.subsidy == j)
          and pair.offer.evidence.score() >= offer.score()
      })
    }
  }
}

test "each pair carries the evidence of its own two holdings" (a: List<Sketch>, b: List<Sketch>) {
  found = link(sketched("", a), sketched("", b))
  (owners, claimants) = (evidence.profiles(found.land), evidence.profiles(found.subsidy))
  expect found.pairs.all(
    pair => evidence.compare(owners[pair.offer.land], claimants[pair.offer.subsidy])
      == pair.offer.evidence
  )
}

test "a farm that's the same in both lists is linked, though its neighbors list its parcels too" {
  land = [farm("L1", "Ana Petrova", 2.0, ["1", "2"]), farm("L2", "Boris Iliev", 2.0, ["1", "7"])]
  subsidy = [farm("S1", "Ana Petrova", 2.0, ["1", "2"]), farm("S2", "Vera Koleva", 2.0, ["2", "8"])]
  expect linked_ids(link(land, subsidy)) == ["L1=S1"]
}

// Whether a neighbor lists one of a farm's parcels too, in each register.
data Sharing { in_land: Bool, in_subsidy: Bool }

test "whatever its neighbors list, a farm that's the same in both lists is linked" (
  parcels: List<Sharing>,
) {
  ana = Holding {
    id: "A",
    holder: "Ana Petrova",
    parcels: List.filled_by(parcels.size, i => "{i}"),
  }

  var land: List<Holding> = [ana], subsidy: List<Holding> = [ana]
  for i, parcel in parcels {
    if parcel.in_land { land.push(farm("L{i}", "Boris Iliev", 2.0, ["{i}"])) }
    if parcel.in_subsidy { subsidy.push(farm("S{i}", "Vera Koleva", 2.0, ["{i}"])) }
  }

  expect linked_ids(link(land, subsidy)) == ["A=A"]
}

fn scored(found: Linkage) -> List<Text> {
  found.pairs.map(pair => {
    mark = if pair.is_doubt() { "?" } else { "" }
    "{found.land[pair.offer.land].id}={found.subsidy[pair.offer.subsidy].id} {pair.offer.evidence.score()}{mark}"
  })
}

test "a decision frees or takes a holding, and the rest are paired by their scores" {
  sized = [("L1", 2.0), ("L2", 2.6), ("S1", 2.0), ("S2", 1.68)].map(((id, hectares)) => {
    farm(id, "Ana Petrova", hectares)
  })

  (land, subsidy) = (sized[..2], sized[2..])
  expect scored(link(land, subsidy)) == ["L1=S1 65?", "L2=S2 54?"]
  expect scored(link(land, subsidy, verdicts_of(["L1,S1,different"]))) == ["L1=S2 60?", "L2=S1 58?"]
  expect scored(link(land, subsidy, verdicts_of(["L1,S2,same"]))) == ["L1=S2 60", "L2=S1 58?"]
}

test "same links a pair at 0 ahead of one at 100, and different parts one at 100" {
  land = [farm("L1", "Ana Petrova", 2.0, ["1"])]
  stranger = farm("S2", "Boris Iliev", 9.0, ["2"])
  subsidy = [farm("S1", "Ana Petrova", 2.0, ["1"]), stranger]
  expect scored(link(land, subsidy)) == ["L1=S1 100"]
  expect link(land, subsidy, verdicts_of(["L1,S1,different"])).pairs.is_empty()

  found = link(land, subsidy, verdicts_of(["L1,S2,same"]))
  expect scored(found) == ["L1=S2 0"] and found.link_count() == 1
}

test "a decision about a holding that wasn't read changes nothing" {
  (land, subsidy) =
    ([farm("L1", "Ana Petrova", 2.0, ["1"])], [farm("S1", "Ana Petrova", 2.0, ["1"])])
  row = "{each("L1,S9", "L9,S1", "S1,L1", "l1,S1", "L1,S1 ")},{each("same", "different")}"
  found = link(land, subsidy, verdicts_of([row]))
  expect scored(found) == ["L1=S1 100"]
  expect found.located.map(one => one.is_applied()) == [false]
}

// Some of these ids are past the end of their lists.
type Id = u8 where it < 5
data Said { land: Id, subsidy: Id, verdict: Verdict }

// Leaves out each decision that would get the file refused.
fn consistent(all: [Said]) -> List<Said> {
  var kept = List<Said>()
  for said in all {
    is_taken = kept.any(earlier => {
      (same_land, same_subsidy) = (earlier.land == said.land, earlier.subsidy == said.subsidy)
      are_links = earlier.verdict is :same and said.verdict is :same
      if are_links { same_land or same_subsidy } else { same_land and same_subsidy }
    })

    if not is_taken { kept.push(said) }
  }

  kept
}

// Links slowly: first the pairs that are said to be the same, and then the best that's left each
// time.
fn model_links(land: [Holding], subsidy: [Holding], said: [Said]) -> List<Text> {
  var links = said
    .filter(one => one.verdict is :same and one.land < land.size and one.subsidy < subsidy.size)
    .map(one => (Int(one.land), Int(one.subsidy)))
  var offers = List<(Int, Int, Int)>()
  for i, owner in evidence.profiles(land) {
    for j, claimant in evidence.profiles(subsidy) {
      score = evidence.compare(owner, claimant)?.score() else continue
      if score >= 55 and not said.any(one => one.land == i and one.subsidy == j) {
        offers.push((score, i, j))
      }
    }
  }

  loop {
    offers.retain(((_, i, j)) => not links.any(taken => taken.0 == i or taken.1 == j))
    best = offers.min_by(((score, i, j)) => (-score, "{i}", "{j}")) else break
    links.push((best.1, best.2))
  }

  links.map(((i, j)) => "{i}={j}").sorted()
}

test "whatever is decided, the links are a slow model's" (
  a: List<Sketch>,
  b: List<Sketch>,
  all: List<Said>,
) {
  (land, subsidy, said) = (sketched("", a), sketched("", b), consistent(all))
  rows = said.map(one => "{one.land},{one.subsidy},{one.verdict.name}")
  found = link(land, subsidy, verdicts_of(rows.map(row => row[..])))
  expect linked_ids(found).sorted() == model_links(land, subsidy, said)
  expect found.located.map(one => one.is_applied())
    == said.map(one => one.land < land.size and one.subsidy < subsidy.size)
}
