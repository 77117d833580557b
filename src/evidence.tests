import ./examples { all_farms, chars_of, farm, format_chars, survey_of, with_neighbors }

fn score(a: Holding, b: Holding) -> Int? {
  compare(profiles([a])[0], profiles([b])[0]).map(found => found.score())
}

fn ana() -> Holding { farm("1", "Ana Petrova", 4.0, ["12/1", "12/2"]) }

test "a farm that agrees in everything scores 100" {
  expect score(ana(), farm("1", "PETROVA Ana", 4.0, ["012-2", "12.1", "12/1"])) == 100
}

test "the same parcels under a tenant's name are a doubtful link" {
  expect score(ana(), farm("1", "Boris Iliev", 4.0, ["12/1", "12/2"])) == 70
  expect score(ana(), farm("1", "Boris Iliev", 1.0, ["12/1", "12/2"])) == link_score
}

test "a namesake on other parcels is a near miss at most" {
  expect score(ana(), farm("1", "Ana Petrova", 4.0, ["1/21"])) == 45
  expect score(ana(), farm("1", "Ana Petrova", 2.0, ["1/21"])) is none
}

test "with no parcels, a link takes both the name and the size" {
  expect score(ana(), farm("1", "Ana Petrova", 4.0, [])) == 65
  expect score(ana(), farm("1", "Ana Petrova", 1.0, ["-"])) == 50
  expect score(ana(), farm("1", "Boris Petrova", 4.0, [])) is none
}

fn score_by_name(a: Str, b: Str) -> Int {
  Evidence { parcels: none, name: names.likeness(Name(a), Name(b)), size: 100 }.score()
}

test "a shared initial or surname isn't counted again, for a word that begins the same way" {
  expect score_by_name("A. Marić", "A. Mlakar") == 35
  expect score_by_name("M. Marić", "M. Mlakar") == 35
  expect score_by_name("J. Jurić", "P. Jurić") == 35
  expect score_by_name("J. Jurić", "Josip Jurić") == 59
}

test "an initial still matches a surname that only one name has, or that is misspelled" {
  expect score_by_name("M. Marić", "Marko Mlakar") == 50
  expect score_by_name("J. Jurić", "P. Jurik") == 41
}

test "a second initial that's in both names matches no middle name" {
  expect score_by_name("J. J. Novak", "J. Josip Novak") == 54
  expect score_by_name("A. J. Novak", "A. Josip Novak") == 60
}

test "a score of 40 is a near miss, and 39 is nothing" {
  expect score(ana(), farm("1", "Ana Petrova", 3.36, ["9"])) == 40
  expect score(ana(), farm("1", "Ana Petrova", 3.32, ["9"])) is none
}

test "parcels in common are counted against both holdings' parcels" {
  expect score(ana(), farm("1", "Ana Petrova", 4.0, ["12/1"])) == 36 + 45
  expect score(ana(), farm("1", "Ana Petrova", 4.0, ["12/1", "12/3"])) == 27 + 45
}

test "only a parcel's case, accents, punctuation and leading zeros are ignored" {
  expect parcel_key("ČB-012/03") == parcel_key("cb 12.3")
    and parcel_key("7/00") == parcel_key("7/0")
  expect parcel_key("120") != parcel_key("12") and parcel_key("7/0") != parcel_key("7")
  expect parcel_key("12/3") != parcel_key("1/23") and parcel_key("12/3") != parcel_key("3/12")
}

test "a parcel's letters and numbers may be written together or apart" {
  (one, other) = each(("12a", "12/a"), ("AB-12", "AB12"), ("AB012", "A.B. 12"), ("0A 0012", "A12"))
  expect score(farm("1", "Ana Petrova", 4.0, [one]), farm("1", "Ana Petrova", 4.0, [other])) == 100
}

// There are 84 farms if these two are linked, and 92 if they aren't.
fn farms_with(owner: Holding, claimant: Holding) -> Int? {
  all_farms(survey_of([with_neighbors([owner], [claimant])]))
}

test "punctuation between a 0 and a letter makes no other parcel" {
  (one, other) = each(("12/0A", "12/0/A"), ("0A 12", "0 A 12"))
  expect farms_with(farm("1", "Ana Horvat", 2.0, [one]), farm("1", "Ana Horvat", 2.0, [other]))
    == 84
  expect parcel_key("0A") == parcel_key("A") and parcel_key("12/0") != parcel_key("12")
}

test "a raised number or a fraction isn't part of the number before it" {
  expect parcel_key("12²") == parcel_key("12/2") and parcel_key("12²") != parcel_key("122")
  expect parcel_key("12½") == parcel_key("12 1/2") and parcel_key("12½") != parcel_key("121/2")
}

test "parcels in Khmer digits are told apart by their numbers" {
  owner = farm("1", "Ana Horvat", 2.0, ["១២/៣"])
  expect farms_with(owner, farm("1", "Ivo Babic", 5.0, ["១/២៣"])) == 92
  expect farms_with(owner, farm("1", "Ana Horvat", 2.0, [each("០១២/៣", "12/3")])) == 84
}

test "a zero-width space makes no other parcel or name" {
  owner = farm("1", "Ana Petrova", 4.0, ["5"])
  expect score(owner, farm("1", "Ana Petrova", 4.0, ["5\u{200b}"])) == 100
  expect score(owner, farm("1", "\u{200b}Ana Petrova", 4.0, ["5"])) == 100
}

test "no format character changes a name or a parcel, wherever it stands" {
  // These have each thing that looks at a neighbor: zeros, numbers, accents and Korean letters.
  plain = each("", "Ana M.-Ivić", "0A 0012/3", "12²³ 1½", "e\u{301}\u{1100}\u{1161}").char_list()
  expect format_chars().size >= 170
  for c in format_chars() {
    for at in 0..=plain.size {
      marked = Text.from_chars(plain[..at]) + "{c}{c}" + Text.from_chars(plain[at..])
      expect Name(marked) == Name(Text.from_chars(plain))
      expect parcel_key(marked) == parcel_key(Text.from_chars(plain))
    }
  }
}

test "an unknown size scores 5, and an unknown name 0" {
  expect score(ana(), Holding { ..ana(), hectares: none }) == 55 + 30 + 5
  expect score(ana(), Holding { ..ana(), holder: none }) == 55 + 15
}

test "a size of 0 is unknown, and two blank entries aren't one farm" {
  expect score(ana(), farm("1", "Ana Petrova", 0.0, ["12/1", "12/2"])) == 90
  expect score(farm("1", "", 0.0, []), farm("1", "", 0.0, [])) is none
  expect score(Holding { id: "1" }, Holding { id: "1" }) is none
}

test "a common pasture links nobody" {
  land = profiles([farm("1", "Ana Petrova", 1.0, ["99"]), farm("1", "Boris Iliev", 1.0, ["099"])])
  subsidy = profiles([farm("1", "Vera Koleva", 1.0, ["99"])])
  expect land.all(owner => compare(owner, subsidy[0]) is none)
}

test "a parcel that one list shares is neither for nor against the holdings that have it" {
  subsidy =
    profiles([farm("1", "Ana Petrova", 4.0, ["12", "40"]), farm("1", "Boris Iliev", 1.0, ["12"])])
  (parcel, expected) = each(("12", 20 + 45), ("13", 45))
  owner = profiles([farm("1", "Ana Petrova", 4.0, [parcel])])[0]
  expect compare(owner, subsidy[0])?.score() == expected
  expect compare(subsidy[0], owner)?.score() == expected
}

test "a placeholder that many holdings have is ignored, and their own parcels still count" {
  land = profiles(List.filled_by(each(2, 3, 9), i => farm("1", "", none, ["0", "{i + 1}"])))
  expect land.all(owner => owner.parcels.size == 1 and not owner.parcels.has("0"))
}

test "any two holdings score the same either way round" (a: Holding, b: Holding) {
  expect score(a, b) == score(b, a)
}

test "a name can't add more than a perfect one, so it's safe to skip" (found: Evidence) {
  expect 0 <= found.score() <= Evidence { ..found, name: 100 }.score() <= 100
}

// A parcel is a row of letters and numbers. Few of each are used, so that parcels often look alike.
table Part | plain: Str | fancy: Str {
  a        | "a"        | "Á"
  b        | "b"        | "B"
  zero     | "0"        | "00"
  one      | "1"        | "001"
  ten      | "10"       | "010"
  eleven   | "11"       | "１１"
}

table Gap | text: Str {
  nothing | ""
  space   | " "
  slash   | "/"
  dash    | " - "
}

data Written { gap: Gap, part: Part, is_fancy: Bool }
type Spelling = List<Written> where it.size <= 4

fn spelled(parts: [Written]) -> Text {
  var text = "", follows_number = false
  for written in parts {
    is_number = written.part is not :a | :b
    text.add(
      if is_number and follows_number and written.gap is :nothing { "." } else { written.gap.text }
    )
    text.add(if written.is_fancy { written.part.fancy } else { written.part.plain })
    follows_number = is_number
  }

  text
}

// A 0 doesn't count if the next thing that isn't a 0 is a letter, since 0A is A.
fn meaning(spelling: [Written]) -> List<Part> {
  var parts = List<Part>()
  for at, written in spelling {
    next = spelling[at..].first_where(other => other.part is not :zero)
    if written.part is not :zero or next?.part is not some(:a | :b) { parts.push(written.part) }
  }

  parts
}

test "however they're written, two parcels are one just if they have the same letters and numbers" (
  one: Spelling,
  other: Spelling,
) {
  key = parcel_key(spelled(one))
  expect key == parcel_key(one.map(written => written.part.plain).join("-"))
  expect (key == parcel_key(spelled(other))) == (meaning(one) == meaning(other))
}

test "every short parcel has one key, whatever its gaps, and no other parcel has that key" {
  var spellings: List<List<Written>> = [[]]
  var keys = Map<List<Part>, Text>()
  for _ in 0..4 {
    spellings = spellings.flat_map(start => Part.all.flat_map(part => {
      [Gap.nothing, :slash].map(gap => start + [Written { gap, part, is_fancy: false }])
    }))

    for spelling in spellings {
      key = parcel_key(spelled(spelling))
      expect keys.get_or_insert(meaning(spelling), key) == key
    }
  }

  expect Set.of(keys.values()).size == keys.size
}

// Writes each digit in the next of these scripts. Unicode gives a script's ten digits in a row.
fn in_scripts(text: Str, scripts: [[Char]]) -> Text {
  chars = text.char_list()
  Text.from_chars(List.filled_by(chars.size, at => {
    chars[at].to_digit(10).map(value => scripts[at % scripts.size][value]) else chars[at]
  }))
}

test "the script of a parcel's digits never changes which parcel it is" (
  drawn: Spelling,
  any_text: Text,
) {
  digits = chars_of("Nd")
  scripts = digits.chunks(10).list()
  expect scripts.size >= 77

  for parcel in [spelled(drawn), any_text, "0123456789/00 0A 12²"] {
    key = parcel_key(parcel)
    expect parcel_key(in_scripts(parcel, scripts.reversed())) == key
    for script in scripts { expect parcel_key(in_scripts(parcel, [script])) == key }
  }
}
