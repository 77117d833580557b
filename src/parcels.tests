import ./examples { chars_of, format_chars }
import ./names { Name }

test "only a parcel's case, accents, punctuation and leading zeros are ignored" {
  expect parcel_key("ČB-012/03") == parcel_key("cb 12.3")
    and parcel_key("7/00") == parcel_key("7/0")
  expect parcel_key("120") != parcel_key("12") and parcel_key("7/0") != parcel_key("7")
  expect parcel_key("12/3") != parcel_key("1/23") and parcel_key("12/3") != parcel_key("3/12")
}

test "a 0 before a letter doesn't count, and one at the end does" {
  expect parcel_key("0A") == parcel_key("A") and parcel_key("12/0") != parcel_key("12")
  expect parcel_key("12/0/A") == parcel_key("12/A") and parcel_key("A0B") == parcel_key("AB")
}

test "a raised number or a fraction isn't part of the number before it" {
  expect parcel_key("12²") == parcel_key("12/2") and parcel_key("12²") != parcel_key("122")
  expect parcel_key("12½") == parcel_key("12 1/2") and parcel_key("12½") != parcel_key("121/2")
}

test "no format character changes a name or a parcel, wherever it stands" {
  // These have each thing that looks at a neighbor: zeros, numbers, accents and Korean letters.
  plain = each("", "Ana M.-Ivić", "0A 0012/3", "12²³ 1½", "e\u{301}\u{1100}\u{1161}").char_list()
  expect format_chars().size >= 170
  for c in format_chars() {
    for at in 0..=plain.size {
      marked = Text.from_chars(plain[..at]) + "{c}{c}" + Text.from_chars(plain[at..])
      expect Name(marked) == Name(Text.from_chars(plain))
      expect parcel_key(marked) == parcel_key(Text.from_chars(plain))
    }
  }
}

// A parcel is a row of letters and numbers. Few of each are used, so that parcels often look alike.
table Part | plain: Str | fancy: Str {
  a        | "a"        | "Á"
  b        | "b"        | "B"
  zero     | "0"        | "00"
  one      | "1"        | "001"
  ten      | "10"       | "010"
  eleven   | "11"       | "１１"
}

table Gap | text: Str {
  nothing | ""
  space   | " "
  slash   | "/"
  dash    | " - "
}

data Written { gap: Gap, part: Part, is_fancy: Bool }
type Spelling = List<Written> where it.size <= 4

fn spelled(parts: [Written]) -> Text {
  var text = "", follows_number = false
  for written in parts {
    is_number = written.part is not :a | :b
    text.add(
      if is_number and follows_number and written.gap is :nothing { "." } else { written.gap.text }
    )
    text.add(if written.is_fancy { written.part.fancy } else { written.part.plain })
    follows_number = is_number
  }

  text
}

// A 0 doesn't count if the next thing that isn't a 0 is a letter, since 0A is A.
fn meaning(spelling: [Written]) -> List<Part> {
  var parts = List<Part>()
  for at, written in spelling {
    next = spelling[at..].first_where(other => other.part is not :zero)
    if written.part is not :zero or next?.part is not some(:a | :b) { parts.push(written.part) }
  }

  parts
}

test "however they're written, two parcels are one just if they have the same letters and numbers" (
  one: Spelling,
  other: Spelling,
) {
  key = parcel_key(spelled(one))
  expect key == parcel_key(one.map(written => written.part.plain).join("-"))
  expect (key == parcel_key(spelled(other))) == (meaning(one) == meaning(other))
}

test "every short parcel has one key, whatever its gaps, and no other parcel has that key" {
  var spellings: List<List<Written>> = [[]]
  var keys = Map<List<Part>, Text>()
  for _ in 0..4 {
    spellings = spellings.flat_map(start => Part.all.flat_map(part => {
      [Gap.nothing, :slash].map(gap => start + [Written { gap, part, is_fancy: false }])
    }))

    for spelling in spellings {
      key = parcel_key(spelled(spelling))
      expect keys.get_or_insert(meaning(spelling), key) == key
    }
  }

  expect Set.of(keys.values()).size == keys.size
}

// Writes each digit in the next of these scripts. Unicode gives a script's ten digits in a row.
fn in_scripts(text: Str, scripts: [[Char]]) -> Text {
  chars = text.char_list()
  Text.from_chars(List.filled_by(chars.size, at => {
    chars[at].to_digit(10).map(value => scripts[at % scripts.size][value]) else chars[at]
  }))
}

test "the script of a parcel's digits never changes which parcel it is" (
  drawn: Spelling,
  any_text: Text,
) {
  digits = chars_of("Nd")
  scripts = digits.chunks(10).list()
  expect scripts.size >= 77

  for parcel in [spelled(drawn), any_text, "0123456789/00 0A 12²"] {
    key = parcel_key(parcel)
    expect parcel_key(in_scripts(parcel, scripts.reversed())) == key
    for script in scripts { expect parcel_key(in_scripts(parcel, [script])) == key }
  }
}
