import ./examples { all_farms, farm, survey_of, with_neighbors }

fn score(a: Holding, b: Holding) -> Int? {
  compare(profiles([a])[0], profiles([b])[0]).map(found => found.score())
}

fn ana() -> Holding { farm("1", "Ana Petrova", 4.0, ["12/1", "12/2"]) }

test "a farm that agrees in everything scores 100" {
  expect score(ana(), farm("1", "PETROVA Ana", 4.0, ["012-2", "12.1", "12/1"])) == 100
}

test "the same parcels under a tenant's name are a doubtful link" {
  expect score(ana(), farm("1", "Boris Iliev", 4.0, ["12/1", "12/2"])) == 70
  expect score(ana(), farm("1", "Boris Iliev", 1.0, ["12/1", "12/2"])) == link_score
}

test "a namesake on other parcels is a near miss at most" {
  expect score(ana(), farm("1", "Ana Petrova", 4.0, ["1/21"])) == 45
  expect score(ana(), farm("1", "Ana Petrova", 2.0, ["1/21"])) is none
}

test "with no parcels, a link takes both the name and the size" {
  expect score(ana(), farm("1", "Ana Petrova", 4.0, [])) == 65
  expect score(ana(), farm("1", "Ana Petrova", 1.0, ["-"])) == 50
  expect score(ana(), farm("1", "Boris Petrova", 4.0, [])) is none
}

fn score_by_name(a: Str, b: Str) -> Int {
  Evidence { parcels: none, name: names.likeness(Name(a), Name(b)), size: 100 }.score()
}

test "a shared initial or surname isn't counted again, for a word that begins the same way" {
  expect score_by_name("A. Marić", "A. Mlakar") == 35
  expect score_by_name("M. Marić", "M. Mlakar") == 35
  expect score_by_name("J. Jurić", "P. Jurić") == 35
  expect score_by_name("J. Jurić", "Josip Jurić") == 59
}

test "an initial still matches a surname that only one name has, or that is misspelled" {
  expect score_by_name("M. Marić", "Marko Mlakar") == 50
  expect score_by_name("J. Jurić", "P. Jurik") == 41
}

test "a second initial that's in both names matches no middle name" {
  expect score_by_name("J. J. Novak", "J. Josip Novak") == 54
  expect score_by_name("A. J. Novak", "A. Josip Novak") == 60
}

test "a score of 40 is a near miss, and 39 is nothing" {
  expect score(ana(), farm("1", "Ana Petrova", 3.36, ["9"])) == 40
  expect score(ana(), farm("1", "Ana Petrova", 3.32, ["9"])) is none
}

test "parcels in common are counted against both holdings' parcels" {
  expect score(ana(), farm("1", "Ana Petrova", 4.0, ["12/1"])) == 36 + 45
  expect score(ana(), farm("1", "Ana Petrova", 4.0, ["12/1", "12/3"])) == 27 + 45
}

test "a parcel's letters and numbers may be written together or apart" {
  (one, other) = each(("12a", "12/a"), ("AB-12", "AB12"), ("AB012", "A.B. 12"), ("0A 0012", "A12"))
  expect score(farm("1", "Ana Petrova", 4.0, [one]), farm("1", "Ana Petrova", 4.0, [other])) == 100
}

// There are 84 farms if these two are linked, and 92 if they aren't.
fn farms_with(owner: Holding, claimant: Holding) -> Int? {
  all_farms(survey_of([with_neighbors([owner], [claimant])]))
}

test "punctuation between a 0 and a letter makes no other parcel" {
  (one, other) = each(("12/0A", "12/0/A"), ("0A 12", "0 A 12"))
  expect farms_with(farm("1", "Ana Horvat", 2.0, [one]), farm("1", "Ana Horvat", 2.0, [other]))
    == 84
}

test "parcels in Khmer digits are told apart by their numbers" {
  owner = farm("1", "Ana Horvat", 2.0, ["១២/៣"])
  expect farms_with(owner, farm("1", "Ivo Babic", 5.0, ["១/២៣"])) == 92
  expect farms_with(owner, farm("1", "Ana Horvat", 2.0, [each("០១២/៣", "12/3")])) == 84
}

test "a zero-width space makes no other parcel or name" {
  owner = farm("1", "Ana Petrova", 4.0, ["5"])
  expect score(owner, farm("1", "Ana Petrova", 4.0, ["5\u{200b}"])) == 100
  expect score(owner, farm("1", "\u{200b}Ana Petrova", 4.0, ["5"])) == 100
}

test "an unknown size scores 5, and an unknown name 0" {
  expect score(ana(), Holding { ..ana(), hectares: none }) == 55 + 30 + 5
  expect score(ana(), Holding { ..ana(), holder: none }) == 55 + 15
}

test "a size of 0 is unknown, and two blank entries aren't one farm" {
  expect score(ana(), farm("1", "Ana Petrova", 0.0, ["12/1", "12/2"])) == 90
  expect score(farm("1", "", 0.0, []), farm("1", "", 0.0, [])) is none
  expect score(Holding { id: "1" }, Holding { id: "1" }) is none
}

test "a common pasture links nobody" {
  land = profiles([farm("1", "Ana Petrova", 1.0, ["99"]), farm("1", "Boris Iliev", 1.0, ["099"])])
  subsidy = profiles([farm("1", "Vera Koleva", 1.0, ["99"])])
  expect land.all(owner => compare(owner, subsidy[0]) is none)
}

test "a parcel that one list shares is neither for nor against the holdings that have it" {
  subsidy =
    profiles([farm("1", "Ana Petrova", 4.0, ["12", "40"]), farm("1", "Boris Iliev", 1.0, ["12"])])
  (parcel, expected) = each(("12", 20 + 45), ("13", 45))
  owner = profiles([farm("1", "Ana Petrova", 4.0, [parcel])])[0]
  expect compare(owner, subsidy[0])?.score() == expected
  expect compare(subsidy[0], owner)?.score() == expected
}

test "a placeholder that many holdings have is ignored, and their own parcels still count" {
  land = profiles(List.filled_by(each(2, 3, 9), i => farm("1", "", none, ["0", "{i + 1}"])))
  expect land.all(owner => owner.parcels.size == 1 and not owner.parcels.has("0"))
}

test "any two holdings score the same either way round" (a: Holding, b: Holding) {
  expect score(a, b) == score(b, a)
}

test "a name can't add more than a perfect one, so it's safe to skip" (found: Evidence) {
  expect 0 <= found.score() <= Evidence { ..found, name: 100 }.score() <= 100
}
