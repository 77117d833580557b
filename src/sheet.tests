import ./examples {
  verdicts_of, farm, half_read_of, near_miss, survey_of, village, village_of, weak_link,
}
import ./survey { Undrawn }

fn printed(region: Survey) -> List<Text> { render([region]).lines()[1..].map(line => Text(line)) }

// Each row's ids, decision, status and score, for a village with these lists and decisions.
fn summary(land: [Holding], subsidy: [Holding], rows: [Str] = []) -> List<Text> {
  region = survey_of([village_of("V", land, subsidy, rows)], all_villages: 9)
  csv.rows(render([region]), ',')[1..].map(row => row[2..7].join(","))
}

// Ana owns four parcels, and lets two of them.
fn ana() -> Holding {
  farm("L17", "Horvat, Ana", 4.0, ["1/1", "1/2", "1/3", "1/4"])
}

fn tenants() -> List<Holding> {
  [farm("S1", "Ivo Babić", 1.0, ["01-1"]), farm("S2", "Petar Novak", 1.25, ["1/2"])]
}

test "doubts are listed even if they'd change no total, and sure links aren't" {
  expected = """
    region,village,land_id,subsidy_id,decision,status,score,land_holder,subsidy_holder,land_hectares,subsidy_hectares,land_parcels,subsidy_parcels
    North,B,L1,S1,,near miss,45,Ivo Marić,Ivo Marić,2.5,2.5,7/1,8; 9
    North,C,L1,S1,,weak link,65,Ivo Marić,Ivo Marić,2.5,2.5,7/1,

    """
  drawn = [village("A", 2, 1, 1), weak_link("C"), near_miss("B")]
  expect render([survey_of(drawn, all_villages: 9)]) == expected
}

test "each tenant is listed with the owner, however low they score" {
  expect printed(survey_of([village_of("V", [ana()], tenants())], all_villages: 9)) == [
    `North,V,L17,S1,,common parcel,22,"Horvat, Ana",Ivo Babić,4,1,1/1; 1/2; 1/3; 1/4,01-1`,
    `North,V,L17,S2,,common parcel,22,"Horvat, Ana",Petar Novak,4,1.25,1/1; 1/2; 1/3; 1/4,1/2`,
  ]
}

test "a link takes a holding's common parcels off the sheet, and a near miss doesn't" {
  expect summary([ana()], tenants() + [farm("S3", "Ana Horvat", 4.0, [])])
    == ["L17,S3,,weak link,65"]
  expect summary([ana()], tenants() + [farm("S3", "Ana Horvat", 1.0, ["1/3"])])
    == ["L17,S1,,common parcel,22", "L17,S2,,common parcel,22", "L17,S3,,near miss,52"]
}

test "a parcel that either list gives to another holding isn't a common parcel" {
  neighbor = farm("X", "Vera Koleva", 9.0, ["1/1"])
  expect summary([ana(), neighbor], tenants()) == ["L17,S2,,common parcel,27"]
  expect summary([ana()], tenants() + [neighbor]) == ["L17,S2,,common parcel,22"]
}

test "a decided pair has just its own row" {
  expect summary([ana()], tenants(), ["L17,S2,SAME"]) == ["L17,S2,same,decided,22"]
  expect summary([ana()], tenants(), ["L17,S2,Different"])
    == ["L17,S1,,common parcel,22", "L17,S2,different,decided,22"]
}

test "a village that doesn't count or wasn't drawn has its decisions alone, with what's known" {
  land = [Holding { id: "L1", hectares: 0.0, parcels: ["1"] }, ana()]
  broken = half_read_of("B", land, tenants(), ["L1,S1,different", "L1,S9,same", "l9,S2,same"])
  undrawn = [Undrawn { code: "A", verdicts: verdicts_of(["L2,S1,same", "L10,S2,same"]) }]
  expect printed(survey_of([broken], all_villages: 9, undrawn: undrawn)) == [
    "North,A,L10,S2,same,decided,,,,,,,",
    "North,A,L2,S1,same,decided,,,,,,,",
    "North,B,L1,S1,different,decided,5,,Ivo Babić,,1,1,01-1",
    "North,B,L1,S9,same,decided,,,,,,1,",
    "North,B,l9,S2,same,decided,,,Petar Novak,,1.25,,1/2",
  ]
}

test "a name or a parcel that could be a formula is marked, and an id isn't" {
  (sent, shown) = each(
    ("=1+1", "'=1+1"),
    ("@SUM(A1)", "'@SUM(A1)"),
    ("+1", "'+1"),
    ("-2+3", "'-2+3"),
    (" =1", "' =1"),
    ("\u{feff}=1", "'\u{feff}=1"),
    ("\t=1", "'\t'=1"),
    ("a;=1", "a;'=1"),
    ("Anne-Marie \"A\"\r\nO'Neil", "Anne-Marie \"A\"\r\nO'Neil"),
  )
  entry = farm(sent, sent, 2.0, [sent])
  row = Row {
    village: sent,
    ids: Ids { land: sent, subsidy: sent },
    status: :open(:near_miss),
    land: entry,
    subsidy: entry,
  }

  expect cells(sent, row)
    == [shown, sent, sent, sent, "", "near miss", "", shown, shown, "2", "2", shown, shown]
}

test "no cell begins with a sign, and marks are all that is added" (text: Text) {
  cell = without_formula(text)
  expect cell.trim().get(0) is not some('=' | '+' | '-' | '@')
  expect cell.replace("'", "") == text.replace("'", "")
}
