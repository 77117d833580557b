fn farm(id: Str, holder: Str, parcels: [Text]) -> Holding {
  Holding { id: Text(id), holder: Text(holder), hectares: 2.0, parcels: copy parcels }
}

fn linked_ids(found: Linkage) -> List<Text> {
  found.pairs
    .filter(pair => pair.is_link())
    .map(pair => "{found.land[pair.land].id}={found.subsidy[pair.subsidy].id}")
}

test "a holding with two possible partners is linked to the better one" {
  land = [farm("L1", "Ana Petrova", ["1", "2"])]
  subsidy = [farm("S1", "Ana Petrova", []), farm("S2", "Ana Petrova", ["1", "2"])]
  expect linked_ids(link(land, subsidy)) == ["L1=S2"]
}

test "namesakes who tie are paired off by their ids" {
  land = [farm("L2", "Ana Petrova", []), farm("L1", "Ana Petrova", [])]
  subsidy = ["S3", "S1", "S2"].map(id => farm(id, "Ana Petrova", []))
  expect linked_ids(link(land, subsidy)) == ["L1=S1", "L2=S2"]
}

test "a near miss is kept, but isn't a link" {
  found = link([farm("L1", "Ana Petrova", ["1"])], [farm("S1", "Ana Petrova", ["2"])])
  expect found.pairs.size == 1 and found.link_count() == 0
}

test "a score of 55 is a link, and 54 is a near miss" {
  owner = farm("L1", "Ana Petrova", ["1"])
  tenant = Holding { ..farm("S1", "Boris Iliev", ["1"]), hectares: 1.0 }
  namesake = Holding { ..farm("S1", "Ana Petrova", []), hectares: 1.3 }
  expect link([owner], [tenant]).pairs.map(pair => (pair.evidence.score(), pair.is_link()))
    == [(55, true)]
  expect link([owner], [namesake]).pairs.map(pair => (pair.evidence.score(), pair.is_link()))
    == [(54, false)]
}

test "an empty list links nothing" {
  expect link([], [farm("S1", "Ana Petrova", [])]).pairs.is_empty()
}

// There are few names and parcels, so that holdings often compete.
type Holder = ana | anna | boris
type Parcel = u8 where it < 6
data Sketch { holder: Holder, parcels: List<Parcel> }

fn holdings(sketches: [Sketch]) -> List<Holding> {
  List.filled_by(sketches.size, i => {
    farm("{i}", sketches[i].holder.name, sketches[i].parcels.map(parcel => "{parcel}"))
  })
}

test "the order of the lists doesn't matter" (a: List<Sketch>, b: List<Sketch>) {
  (land, subsidy) = (holdings(a), holdings(b))
  expect linked_ids(link(land.reversed(), subsidy.reversed())) == linked_ids(link(land, subsidy))
}

test "no two holdings would both be better off with each other" (a: List<Sketch>, b: List<Sketch>) {
  found = link(holdings(a), holdings(b))
  for i, owner in evidence.profiles(found.land) {
    for j, claimant in evidence.profiles(found.subsidy) {
      offer = evidence.compare(owner, claimant) else continue
      expect found.pairs.any(pair => {
        (pair.land == i or pair.subsidy == j) and pair.evidence.score() >= offer.score()
      })
    }
  }
}

test "each pair carries the evidence of its own two holdings" (a: List<Sketch>, b: List<Sketch>) {
  found = link(holdings(a), holdings(b))
  (owners, claimants) = (evidence.profiles(found.land), evidence.profiles(found.subsidy))
  expect found.pairs.all(
    pair => evidence.compare(owners[pair.land], claimants[pair.subsidy]) == pair.evidence
  )
}

test "a farm that's the same in both lists is linked, though its neighbors list its parcels too" {
  land = [farm("L1", "Ana Petrova", ["1", "2"]), farm("L2", "Boris Iliev", ["1", "7"])]
  subsidy = [farm("S1", "Ana Petrova", ["1", "2"]), farm("S2", "Vera Koleva", ["2", "8"])]
  expect linked_ids(link(land, subsidy)) == ["L1=S1"]
}

// Whether a neighbor lists one of a farm's parcels too, in each register.
data Sharing { in_land: Bool, in_subsidy: Bool }

test "whatever its neighbors list, a farm that's the same in both lists is linked" (
  parcels: List<Sharing>,
) {
  ana = Holding {
    id: "A",
    holder: "Ana Petrova",
    parcels: List.filled_by(parcels.size, i => "{i}"),
  }

  var land: List<Holding> = [ana], subsidy: List<Holding> = [ana]
  for i, parcel in parcels {
    if parcel.in_land { land.push(farm("L{i}", "Boris Iliev", ["{i}"])) }
    if parcel.in_subsidy { subsidy.push(farm("S{i}", "Vera Koleva", ["{i}"])) }
  }

  expect linked_ids(link(land, subsidy)) == ["A=A"]
}
