// Clerks' decisions on whether two holdings are one farm. A `Decision` is one row of a file,
// `Verdicts` are one village's, and `Decisions` are every village's.
import csv
import ./spelling { trimmed }

pub type Verdict = same | different

// A holding of each register. An id only has meaning within its village and register.
pub data Ids { land: Text, subsidy: Text }

// One row of a file.
pub data Decision { village: Text, ids: Ids, verdict: Verdict }

pub type Refusal =
  | missing_column(name: Text)
  | repeated_column(name: Text)
  | empty_id(line: Size, column: Text)
  | unknown_word(line: Size, word: Text)
  | unknown_village(code: Text)
  | both_ways(village: Text, ids: Ids)
  | two_partners(village: Text, register: Text, id: Text)

pub Refusal is Shown {
  fn text(self) -> LogLine {
    match self {
      :missing_column(name) => "it has no column {name}"
      :repeated_column(name) => "it has the column {name} twice"
      :empty_id(line, column) => "line {line}: {column} is empty"
      :unknown_word(line, word) => "line {line}: {word} is neither same nor different"
      :unknown_village(code) => "the village {code} isn't in the frame"
      :both_ways(village, ids) =>
        "in village {village}, {ids.land} and {ids.subsidy} are both same and different"
      :two_partners(village, register, id) =>
        "in village {village}, the {register} holding {id} is the same as two others"
    }
  }
}

// The verdicts on one village's pairs, which can all be followed at once.
pub type Verdicts {
  pub readonly by_pair: Map<Ids, Verdict> = Map(),
  linked_land: Set<Text> = Set(),
  linked_subsidy: Set<Text> = Set(),
}
  // No holding is the same as two others.
  claim every one, first in @by_pair {
    every other, second in @by_pair {
      if first is :same and second is :same { not are_rivals(one, other) }
    }
  }

  claim every id: Text {
    @linked_land.has(id) == any ids, verdict in @by_pair { verdict is :same and ids.land == id }
  }

  claim every id: Text {
    @linked_subsidy.has(id)
      == any ids, verdict in @by_pair { verdict is :same and ids.subsidy == id }
  }

// Two pairs that have just one holding in common.
spec fn are_rivals(one: Ids, other: Ids) -> Bool {
  (one.land == other.land) != (one.subsidy == other.subsidy)
}

pub fn Verdicts.new() -> Verdicts { Verdicts {} }

pub fn Verdicts.about(self, land_id: Str, subsidy_id: Str) -> Verdict? {
  @by_pair.get(Ids { land: land_id, subsidy: subsidy_id })
}

fn Verdicts.add(edit self, decision: Decision) {
  // A decision is refused just if it contradicts an earlier one.
  claim fails == any earlier, verdict in (old @by_pair) {
    if earlier == decision.ids {
      verdict != decision.verdict
    } else {
      verdict is :same and decision.verdict is :same and are_rivals(earlier, decision.ids)
    }
  }

  claim if succeeds {
    every ids: Ids {
      @by_pair.get(ids)
        == if ids == decision.ids { some(decision.verdict) } else { (old @by_pair).get(ids) }
    }
  }

  (village, ids) = (decision.village[..], decision.ids)
  if @by_pair.get(ids) is some(earlier) {
    if earlier != decision.verdict { fail Refusal.both_ways(village, ids) }
    return
  }

  if decision.verdict is :same {
    if @linked_land.has(ids.land) { fail Refusal.two_partners(village, "land", ids.land) }
    if @linked_subsidy.has(ids.subsidy) {
      fail Refusal.two_partners(village, "subsidy", ids.subsidy)
    }

    @linked_land.add(ids.land)
    @linked_subsidy.add(ids.subsidy)
  }

  @by_pair[ids] = decision.verdict
}

// The decisions of one file or of several, which can all be followed at once.
pub type Decisions {
  pub readonly rows: List<Decision> = [],  // in the order that they were written
  pub readonly by_village: Map<Text, Verdicts> = Map(),
}
  // Every decision is kept under its village, and no other is.
  claim every decision in @rows { is_kept(decision, @by_village) }
  claim every village, verdicts in @by_village {
    every ids, verdict in verdicts.by_pair { @rows.has(Decision { village, ids, verdict }) }
  }

pub spec fn is_kept(decision: Decision, by_village: Map<Text, Verdicts>) -> Bool {
  by_village.get(decision.village) is some(verdicts)
    and verdicts.by_pair.get(decision.ids) == decision.verdict
}

pub spec fn Decisions.are_within(self, codes: Set<Text>) -> Bool {
  every village, _ in @by_village { codes.has(village) }
}

fn Decisions.add_rows(edit self, rows: [Decision], codes: Set<Text>) {
  claim if succeeds { @rows == old @rows + rows }
  claim if (old self).are_within(codes) { @are_within(codes) }

  for decision in rows {
    if not codes.has(decision.village) { fail Refusal.unknown_village(decision.village) }
    @by_village.get_or_insert(decision.village, Verdicts()).add(decision)
    @rows.push(decision)
  }
}

// Reads CSV with the columns village, land_id, subsidy_id and decision. `codes` are the frame's
// villages.
pub fn parse(text: Str, codes: Set<Text>) -> Decisions {
  claim if succeeds { result.rows == read_rows(text) and result.are_within(codes) }

  var decisions = Decisions {}
  decisions.add_rows(read_rows(text), codes)
  decisions
}

// Adds the later files' rows to the first file's decisions. Each file is sound by itself, so this
// only fails for a clash between two, and names the earliest row that has one.
pub fn joined(take first: Decisions, later: [Decisions], codes: Set<Text>) -> Decisions {
  claim if succeeds {
    result.rows == (old first).rows + later.flat_map(file => file.rows)
  }

  claim if succeeds {
    every file in later {
      every decision in file.rows { is_kept(decision, result.by_village) }
    }
  }

  claim if succeeds and (old first).are_within(codes) { result.are_within(codes) }

  for file in later { first.add_rows(file.rows, codes) }
  first
}

// Returns the rows whose decision isn't blank. `csv.decode` would refuse a sheet to which two
// clerks have each added a column of notes with the same name.
fn read_rows(text: Str) -> List<Decision> {
  var reader = csv.reader(text, ',')
  header: List<Text> = if reader.next() { reader.row.map(name => Text(trimmed(name))) } else { [] }
  (village, land_id) = (column(header, "village"), column(header, "land_id"))
  (subsidy_id, decision) = (column(header, "subsidy_id"), column(header, "decision"))

  var rows = List<Decision>()
  while reader.next() {
    (cells, line) = (reader.row, reader.line)
    if cells.size != header.size { fail csv.ParseError { line, kind: :wrong_cell_count } }

    word = trimmed(cells[decision])
    if word.is_empty() { continue }
    verdict = Verdict.from_name(word.lower_ascii()) else fail Refusal.unknown_word(line, word)

    ids = Ids { land: cells[land_id], subsidy: cells[subsidy_id] }
    if ids.land.is_empty() { fail Refusal.empty_id(line, "land_id") }
    if ids.subsidy.is_empty() { fail Refusal.empty_id(line, "subsidy_id") }
    rows.push(Decision { village: trimmed(cells[village]), ids, verdict })
  }

  rows
}

fn column(header: [Text], name: Text) -> Size {
  if header.count(other => other == name) > 1 { fail Refusal.repeated_column(name) }
  header.find(name) else fail Refusal.missing_column(name)
}
