// Made-up villages for the other tests.
import json { RawJson }
import unicode
import ./decisions { Verdicts }
import ./holding { Hectares, Holding }
import ./listing { Page, Reading }
import ./register { Fetched }
import ./survey { Survey, Undrawn, Village }

pub fn farm(id: Str, holder: Str, hectares: Hectares?, parcels: [Text] = []) -> Holding {
  Holding { id: Text(id), holder: Text(holder), hectares, parcels: copy parcels }
}

// The farms with these numbers, as a register lists them. Each has a parcel of its own.
pub fn farms(id_prefix: Str, from: Int, to: Int) -> List<Holding> {
  List.filled_by(to - from, i => Holding {
    id: "{id_prefix}{from + i}",
    holder: "Ana Petrova",
    parcels: ["{from + i}"],
  })
}

pub fn entries(holdings: [Holding]) -> List<RawJson> {
  holdings.map(holding => json.encode_raw(holding))
}

pub fn complete(holdings: [Holding]) -> Fetched {
  var reading = Reading("V")
  page = Page { village: "V", total: holdings.size, entries: entries(holdings) }
  :complete(list) = reading.add(page) else panic("there's no next page")
  :complete(list)
}

// A list that broke off after these holdings.
pub fn cut_short(holdings: [Holding]) -> Fetched { :incomplete("it timed out", copy holdings) }

// One village's verdicts, from rows such as "L1,S1,same".
pub fn verdicts_of(rows: [Str]) -> Verdicts {
  text = "village,land_id,subsidy_id,decision\n" + rows.map(row => "V,{row}\n").join("")
  decisions.parse(text, Set<Text>.of(["V"])).by_village.get("V") else Verdicts()
}

// A village that counts, with these lists and these rows of decisions.
pub fn village_of(code: Str, land: [Holding], subsidy: [Holding], rows: [Str] = []) -> Village {
  Village { code, finding: survey.examine(complete(land), complete(subsidy), verdicts_of(rows)) }
}

// The same, but its subsidy list broke off.
pub fn half_read_of(code: Str, land: [Holding], subsidy: [Holding], rows: [Str] = []) -> Village {
  Village { code, finding: survey.examine(complete(land), cut_short(subsidy), verdicts_of(rows)) }
}

pub fn village(code: Str, both: Int, land_only: Int, subsidy_only: Int) -> Village {
  land_size = land_only + both
  village_of(code, farms("L", 0, land_size), farms("S", land_only, land_size + subsidy_only))
}

// A village whose subsidy list couldn't be read.
pub fn half_read(code: Str, land_size: Int) -> Village {
  half_read_of(code, farms("L", 0, land_size), [])
}

// A village with one pair of holdings, which have the same name and these parcels and sizes.
fn pair(code: Str, subsidy_parcels: [Text], subsidy_hectares: F64) -> Village {
  owner = Holding { id: "L1", holder: "Ivo Marić", hectares: 2.5, parcels: ["7/1"] }
  claimant = Holding {
    ..owner,
    id: "S1",
    hectares: subsidy_hectares,
    parcels: copy subsidy_parcels,
  }

  village_of(code, [owner], [claimant])
}

pub fn weak_link(code: Str) -> Village { pair(code, [], 2.5) }
pub fn weaker_link(code: Str) -> Village { pair(code, [], 2.0) }
pub fn near_miss(code: Str) -> Village { pair(code, ["8", "9"], 2.5) }

// A village that has 10 sure links, and 20 unrelated holdings on each list, beside these holdings.
pub fn with_neighbors(land: [Holding], subsidy: [Holding], rows: [Str] = []) -> Village {
  village_of("V", farms("A", 0, 30) + land, farms("B", 20, 50) + subsidy, rows)
}

// A village with 10 sure links, and tenants who each claim one of another owner's four parcels.
pub fn with_tenants(code: Str, tenants: Int) -> Village {
  owners = List.filled_by(tenants, i => Holding {
    id: "O{i}",
    holder: "Ivo Marić",
    parcels: List.filled_by(4, part => "{i}/{part}"),
  })

  claims =
    List.filled_by(tenants, i => Holding { id: "T{i}", holder: "Vera Koleva", parcels: ["{i}/1"] })

  village_of(code, farms("L", 0, 10) + owners, farms("S", 0, 10) + claims)
}

// A region's survey. Unless `all_villages` says that it has more, every village was drawn.
pub fn survey_of(
  drawn: [Village],
  all_villages: Size? = none,
  region: Str = "North",
  undrawn: [Undrawn] = [],
) -> Survey {
  Survey { region, all_villages: all_villages else drawn.size, drawn, undrawn }
}

pub fn all_farms(region: Survey) -> Int? {
  if region.outcome() is :estimated(found) { found.total() } else { none }
}

// A holding to generate. There are few names, sizes and parcels, so that holdings often compete.
pub type Holder = ana | anna | boris
pub type Acreage = u8 where 2 <= it <= 5
pub type Parcel = u8 where it < 8
pub type Parcels = List<Parcel> where it.size <= 6
pub data Sketch { holder: Holder, hectares: Acreage, parcels: Parcels }

pub fn sketched(id_prefix: Str, sketches: [Sketch]) -> List<Holding> {
  List.filled_by(sketches.size, i => Holding {
    id: "{id_prefix}{i}",
    holder: sketches[i].holder.name,
    hectares: F64(sketches[i].hectares),
    parcels: sketches[i].parcels.map(parcel => "p{parcel}"),
  })
}

// All of a Unicode category, in order.
pub fn chars_of(category: Str) -> List<Char> {
  ranges = unicode.category_ranges(category) else panic("it's a category")
  var chars = List<Char>()
  for at in 0..ranges.size by 2 {
    for code in ranges[at]..=ranges[at + 1] {
      chars.push(Char.of(u32(code)) else panic("the category has no surrogates"))
    }
  }

  chars
}

pub fn format_chars() -> List<Char> { chars_of("Cf") }

// The lines of a report that are about this region, with one space between their cells.
pub fn rows_for(region: Str, printed: Str) -> List<Text> {
  printed.lines()
    .map(line => line.words().list().join(" "))
    .filter(line => line.starts_with(region))
}
