// The sheet on which clerks settle doubtful pairs. It can be read back as a file of decisions.
import csv
import ./decisions { Ids, Verdict }
import ./evidence
import ./holding { Holding }
import ./linkage { OpenReason }
import ./spelling { trimmed }
import ./survey { Survey, Village }

const columns: List<Text> = [
  "region", "village", "land_id", "subsidy_id", "decision", "status", "score", "land_holder",
  "subsidy_holder", "land_hectares", "subsidy_hectares", "land_parcels", "subsidy_parcels",
]

type Status = open(OpenReason) | decided(Verdict)

// A pair of one village. A decided one may lack holdings, and then has no score.
data Row {
  village: Text,
  ids: Ids,
  status: Status,
  score: Int? = none,
  land: Holding? = none,
  subsidy: Holding? = none,
}

// The regions come in order of name, as `frame.parse` returns them.
pub fn render(surveys: [Survey]) -> Text {
  var writer = csv.Writer.for_programs(',', line_ending: :lf)
  writer.write_row(columns)
  for region in surveys {
    for row in region_rows(region) { writer.write_row(cells(region.region, row)) }
  }

  writer.take_text()
}

fn region_rows(region: Survey) -> List<Row> {
  // Every decision is repeated, applied or not, and no other row has one.
  claim every village in region.drawn {
    every one in village.finding.as_read().located {
      repeats(result, village.code, one.ids, one.verdict)
    }
  }

  claim every village in region.undrawn {
    every ids, verdict in village.verdicts.by_pair { repeats(result, village.code, ids, verdict) }
  }

  claim every row in result {
    if row.status is :decided(verdict) {
      region.drawn.any(
        village => village.code == row.village and has_decision(village, row.ids, verdict)
      )
        or region.undrawn.any(
          village => village.code == row.village
            and village.verdicts.by_pair.get(row.ids) == verdict
        )
    }
  }

  var rows = region.drawn.flat_map(village => village_rows(village))
  for village in region.undrawn {
    for ids, verdict in village.verdicts.by_pair {
      rows.push(Row { village: village.code, ids, status: :decided(verdict) })
    }
  }

  rows.sort_by(row => (row.village[..], row.ids.land[..], row.ids.subsidy[..]))
  rows
}

spec fn repeats(rows: [Row], code: Str, ids: Ids, verdict: Verdict) -> Bool {
  rows.any(row => row.village == code and row.ids == ids and row.status == :decided(verdict))
}

spec fn has_decision(village: Village, ids: Ids, verdict: Verdict) -> Bool {
  village.finding.as_read().located.any(one => one.ids == ids and one.verdict == verdict)
}

fn village_rows(village: Village) -> List<Row> {
  claim every one in village.finding.as_read().located {
    repeats(result, village.code, one.ids, one.verdict)
  }

  claim every row in result {
    row.village == village.code
      and if row.status is :decided(verdict) {
        has_decision(village, row.ids, verdict)
      } else {
        village.finding is :counted(_)
      }
  }

  found = village.finding.as_read()
  (owners, claimants) = (evidence.profiles(found.land), evidence.profiles(found.subsidy))

  var rows = found.located.map(one => Row {
    village: village.code,
    ids: one.ids,
    status: :decided(one.verdict),
    score: match (one.land, one.subsidy) {
      (some(i), some(j)) => evidence.in_full(owners[i], claimants[j]).score()
      else => none
    },
    land: one.land.map(i => found.land[i]),
    subsidy: one.subsidy.map(j => found.subsidy[j]),
  })

  if village.finding is not :counted(_) { return rows }
  for (i, j), reason in found.open_pairs() {
    (land, subsidy) = (found.land[i], found.subsidy[j])
    ids = Ids { land: land.id, subsidy: subsidy.id }
    score = evidence.in_full(owners[i], claimants[j]).score()
    rows.push(Row { village: village.code, ids, status: :open(reason), score, land, subsidy })
  }

  rows
}

// The village and the ids get no mark, since they have to be read back exactly.
fn cells(region: Str, row: Row) -> List<Text> {
  (decision, status) = match row.status {
    :open(:weak_link) => ("", "weak link")
    :open(:near_miss) => ("", "near miss")
    :open(:common_parcel) => ("", "common parcel")
    :decided(verdict) => (verdict.name, "decided")
  }

  [
    without_formula(region),
    row.village,
    row.ids.land,
    row.ids.subsidy,
    decision,
    status,
    row.score.map(score => "{score}") else "",
    holder_cell(row.land),
    holder_cell(row.subsidy),
    hectares_cell(row.land),
    hectares_cell(row.subsidy),
    parcels_cell(row.land),
    parcels_cell(row.subsidy),
  ]
}

fn holder_cell(entry: Holding?) -> Text { without_formula(entry?.holder else "") }

// Registers write 0 for a size that they don't know.
fn hectares_cell(entry: Holding?) -> Text {
  if entry?.hectares is some(size) and size > 0.0 { "{size}" } else { "" }
}

fn parcels_cell(entry: Holding?) -> Text {
  if entry is some(known) { without_formula(known.parcels.join("; ")) } else { "" }
}

// Marks one cell as `Writer.for_people` does, which can't be told to leave a row's ids alone.
fn without_formula(text: Str) -> Text {
  // As a first cell, it could lose a byte-order mark when it's read.
  var writer = csv.Writer.for_people(',')
  writer.write_row(["", text])
  rows = csv.rows(writer.take_text(), ',') catch _ { panic("the writer's CSV is valid") }
  cell = rows[0][1]

  // That lets a signed number through, and a sign after spaces, which a spreadsheet may trim.
  if trimmed(cell).get(0) is some('=' | '+' | '-' | '@') { "'{cell}" } else { cell }
}
