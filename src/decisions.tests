import ./frame

const header = "village,land_id,subsidy_id,decision\n"

// Each decision that's kept, as village:land:subsidy:verdict.
fn kept(text: Str) -> List<Text> {
  codes = frame.village_codes(frame.parse("region,village\nNorth,N1\nNorth,N2\nSouth,W1\n"))
  var lines = List<Text>()
  for village, found in parse(text, codes).by_village {
    for ids, verdict in found.by_pair {
      lines.push("{village}:{ids.land}:{ids.subsidy}:{verdict.name}")
    }
  }

  lines
}

test "columns come in any order, blank decisions are skipped, and a repeated one counts once" {
  expect kept(
    "\u{feff}decision,clerk,subsidy_id,land_id,village\r\nsame,a,7,5,N1\r\n Same ,b,7,5,N1\r\n"
      + "same,a,5,7,N1\r\nsame,a,8,5,N2\r\ndifferent,a,8,5,N1\r\ndifferent,a,9,5,N1\r\n"
      + "same,a,6,05,N1\r\n,a,7,6,N1\r\n ,a,,,N9\r\n"
  )
    == [
      "N1:5:7:same", "N1:7:5:same", "N1:5:8:different", "N1:5:9:different", "N1:05:6:same",
      "N2:5:8:same",
    ]
}

test "the village and the decision are trimmed, and ids are exact" {
  pad = each(" ", "\t", "\u{a0}\u{200b} ")
  expect kept("{header}{pad}N1{pad},{pad}L1,'=s1{pad},{pad}DIFFERENT{pad}\nN1,L2,S2,{pad}\n")
    == ["N1:{pad}L1:'=s1{pad}:different"]
}

test "column names are trimmed, and only those that are ignored may be repeated" {
  expect kept("note, village ,land_id,subsidy_id,decision,note\na,N1,L1,S1,same,b\n")
    == ["N1:L1:S1:same"]
  expect kept("decision,{header}") fails Refusal.repeated_column("decision")
}

test "a missing column is refused, even with no rows" {
  name = each("village", "land_id", "subsidy_id", "decision")
  expect kept(header.replace(name, "other")) fails Refusal.missing_column(missing)
    and missing == name
}

test "a header alone has no decisions, and an empty or broken file is refused" {
  expect kept(header).is_empty()
  expect kept("") fails Refusal.missing_column(_)
  for row in ["N1,L1,S1", "N1,L1,S1,,same", "N1,\"L1,S1,same"] {
    expect kept("{header}{row}\n") fails csv.ParseError { line: 2, .. }
  }
}

test "an empty id, another word or a village outside the frame is refused" {
  expect kept("{header}N1,,S1,same\n") fails Refusal.empty_id(2, "land_id")
  expect kept("{header}N1,L1,,different\n") fails Refusal.empty_id(2, "subsidy_id")
  expect kept("{header}N1,L1,S1,same\nN1,L2,S2,Maybe\n") fails Refusal.unknown_word(3, "Maybe")
  expect kept(header + header) fails Refusal.unknown_word(2, "decision")
  expect kept("{header}n1,L1,S1,same\n") fails Refusal.unknown_village("n1")
  expect kept("{header} ,L1,S1,same\n") fails Refusal.unknown_village("")
}

test "a contradiction is refused with the ids that it's about" {
  start = "{header}N1,L1,S1,same\n"
  expect kept("{start}N1,L1,S1,different\n") fails Refusal.both_ways("N1", ids)
    and ids == Ids { land: "L1", subsidy: "S1" }
  expect kept("{start}N1,L1,S2,same\n") fails Refusal.two_partners("N1", "land", "L1")
  expect kept("{start}N1,L2,S1,same\n") fails Refusal.two_partners("N1", "subsidy", "S1")
}

// Both villages and both registers use the same few ids.
type Id = u8 where it < 3
type Village = u8 where 1 <= it <= 2
data Sketch { village: Village, land: Id, subsidy: Id, verdict: Verdict }

fn clash(a: Sketch, b: Sketch) -> Bool {
  shared_holdings = [a.land == b.land, a.subsidy == b.subsidy].count(is_shared => is_shared)
  a.village == b.village and match shared_holdings {
    2 => a.verdict != b.verdict
    1 => a.verdict is :same and b.verdict is :same
    else => false
  }
}

test "a file is refused just if two rows clash, and otherwise each row is kept" (
  sketches: List<Sketch>,
) {
  lines = sketches.map(row => "N{row.village}:{row.land}:{row.subsidy}:{row.verdict.name}")
  text = header + lines.join("\n").replace(":", ",")
  if sketches.any(a => sketches.any(b => clash(a, b))) {
    expect kept(text) fails Refusal.both_ways(_, _) | Refusal.two_partners(_, _, _)
  } else {
    expect kept(text).sorted() == Set.of(lines).keys().sorted()
  }
}
