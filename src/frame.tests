import csv
import ./examples { format_chars }

test "villages are grouped by region, and other columns are ignored" {
  expect parse("village,name,region\nS1,Ash,South\n N1 ,Elm,North\nS2,Oak, South\n") == [
    Region { name: "North", villages: ["N1"] },
    Region { name: "South", villages: ["S1", "S2"] },
  ]
}

test "a village can't be listed twice, even in another region" {
  expect parse("region,village\nNorth,V1\nSouth,V1\n") fails FrameError.repeated_village("V1")
}

test "a blank cell, a missing column and an empty frame are refused" {
  expect parse("region,village\nNorth, \n") fails csv.RecordError { line: 2, .. }
  expect parse("region\nNorth\n") fails csv.RecordError { .. }
  expect parse("region,village\n") fails FrameError.no_villages
}

test "any kind of space is trimmed, such as a spreadsheet's no-break one" {
  space = each("\u{a0}", "\u{2009}", "\u{3000}")
  expect parse("region,village\nNorth,N1\nNorth{space},{space}N2\n")
    == [Region { name: "North", villages: ["N1", "N2"] }]
  expect parse("region,village\nNorth,N1\nNorth,N1{space}\n") fails FrameError.repeated_village(
    "N1"
  )
  expect parse("region,village\nNorth,{space}\n") fails csv.RecordError { line: 2, .. }
}

test "invisible characters are trimmed, and kept inside a cell" {
  expect parse(
    "region,village\nNorth,N1\u{200b}\nNorth\u{200b},\u{2060}N2\n\u{200e} North,N3 \u{200b} \n"
      + "North \u{feff},\u{200b}N4\nNorth,N5\u{ad}\n"
  ) == [Region { name: "North", villages: ["N1", "N2", "N3", "N4", "N5"] }]
  expect parse("region,village\nNor\u{200c}th\u{200b},N\u{200c}1\nNorth,N1\n") == [
    Region { name: "North", villages: ["N1"] },
    Region { name: "Nor\u{200c}th", villages: ["N\u{200c}1"] },
  ]
}

test "any format character is trimmed from either end of a cell, in any mix with spaces" {
  padding = each("#", "# ", " #", "#\u{a0}#", "\u{3000}#\u{200b}\t")
  for c in format_chars() {
    pad = padding.replace("#", "{c}")
    expect parse("region,village\nA{c}a,V1{pad}\n{pad}A{c}a,{pad}V{c}1\nA{c}a{pad},V2\n")
      == [Region { name: "A{c}a", villages: ["V1", "V{c}1", "V2"] }]
    expect parse("region,village\nA,V1\nB,{pad}V1{pad}\n") fails FrameError.repeated_village("V1")
    for row in ["{pad},V1", "A,{pad}"] {
      expect parse("region,village\n{row}\n") fails csv.RecordError { line: 2, .. }
    }
  }
}

// Two of these differ only in case, and one needs quotes.
table Name | text: Str {
  lower    | "north"
  upper    | "North"
  comma    | "North, East"
}

test "every village is in the region that its row spells, and no other" (
  first: Name,
  rest: List<Name>,
) {
  var names: List<Name> = [first]
  names.extend(rest)
  rows = List.filled_by(names.size, i => "\"{names[i].text}\",V{i}\n")
  regions = parse("region,village\n" + rows.join(""))
  expect regions.sum(region => region.villages.size) == names.size
  expect regions.size == Set.of(names).size and regions.map(region => region.name).is_sorted()
  for i, name in names {
    expect regions.any(region => region.name == name.text and region.villages.has("V{i}"))
  }
}

test "wherever it stands, a row is refused as a header just if its cells are the columns' names" {
  words = ["region", "village", "Region", "villages"]
  (one, other) = (words[each(0..words.size)], words[each(0..words.size)])
  pad = each("", " ", "\u{feff}\u{a0}")
  var rows: List<Text> = ["North,N1,Ash", "South,S1,Elm"]
  rows.insert(each(0..=2), "{pad}{one},{other}{pad},name")
  text = each("region,village,name\n", "village,region,name\n") + rows.join("\n")

  outcome = "{parse(text).size} regions" catch e { "{e}" }
  is_header = [one, other].sorted() == ["region", "village"]
  expect outcome == if is_header { "its header is repeated as a row" } else { "3 regions" }
}
