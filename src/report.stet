// The report that the census unit reads.
import printf
import unicode { Align }
import ./estimate { Basis, Estimate, Warning, min_links, min_overlap_percent }
import ./survey { Survey }

const assumptions = """
  ASSUMPTIONS
  The estimates assume that the two lists are independent: being on one makes a farm no more and
  no less likely to be on the other. Two lists can't test that. If registered land helps to get a
  subsidy, or both lists tend to miss the same small farms, more are missing than is shown here.
  They also assume that the links are right, that each entry is one working farm, filed under the
  same village in both lists, and that the villages that count are typical of their region.

  """

pub fn render(seed: Str, surveys: [Survey]) -> Text {
  claim result.ends_with(assumptions)

  sections = [sample_section(seed, surveys), estimate_section(surveys), warning_section(surveys)]
  sections.filter(section => not section.is_empty()).join("\n") + "\n" + assumptions
}

fn sample_section(seed: Str, surveys: [Survey]) -> Text {
  var rows: List<List<Text>> = [
    [
      "Region", "Villages", "Drawn", "Counted", "On both", "Land only", "Subsidy only",
      "Farms seen",
    ],
  ]
  for region in surveys {
    basis = region.basis()
    counts = basis.tally
    villages: List<Int> = [basis.all_villages, region.drawn.size, basis.counted_villages]
    farms: List<Int> = [counts.both, counts.land_only, counts.subsidy_only, counts.seen()]
    rows.push(number_row(region.region, villages + farms))
  }

  "THE SAMPLE (seed {printf.replace_control_chars(seed)})\n" + number_table(rows)
}

fn estimate_section(surveys: [Survey]) -> Text {
  var rows: List<List<Text>> = [["Region", "On a list", "On neither", "All farms"]]
  var estimates = List<Estimate>()
  for region in surveys {
    match region.outcome() {
      :estimated(farms) => {
        rows.push(estimate_row(region.region, farms))
        estimates.push(farms)
      }
      :withheld(_) => rows.push([region.region, "no estimate"])
    }
  }

  if not estimates.is_empty() {
    is_whole = estimates.size == surveys.size
    label = if is_whole { "Total" } else { "Only {estimates.size} of {surveys.size} regions" }
    listed = estimates.sum(farms => farms.listed)
    rows.push(estimate_row(label, Estimate {
      listed,
      missed: estimates.sum(farms => farms.missed),
    }))
  }

  "ESTIMATED FARMS\n" + number_table(rows)
}

fn estimate_row(label: Str, farms: Estimate) -> List<Text> {
  number_row(label, [farms.listed, farms.missed, farms.total()])
}

fn number_row(label: Str, numbers: [Int]) -> List<Text> {
  var cells: List<Text> = [label]
  cells + numbers.map(number => number.with_commas())
}

fn number_table(rows: [List<Text>]) -> Text {
  alignments = List.filled_by(rows[0].size, column => if column == 0 { Align.left } else { :right })
  unicode.format_table(rows, alignments)
}

fn warning_section(surveys: [Survey]) -> Text {
  lines = warnings(surveys).map(warning => "- {printf.replace_control_chars(warning)}\n")
  if lines.is_empty() { "" } else { "WARNINGS\n" + lines.join("") }
}

pub fn warnings(surveys: [Survey]) -> List<Text> {
  var lines = List<Text>()
  for region in surveys {
    if region.outcome() is :withheld(warning) {
      lines.push("{region.region} has no estimate: {explain(warning, region.basis())}.")
    }

    for village in region.drawn {
      :left_out(reasons, _) = village.finding else continue
      lines.push("Village {village.code} in {region.region} doesn't count ({reasons.join("; ")}).")
    }
  }

  lines
}

fn explain(warning: Warning, basis: Basis) -> Text {
  match warning {
    :no_village_counts => "no village had both its lists read completely"
    :too_little_overlap => {
      found = "{basis.tally.both} of the shorter list's {basis.tally.shorter_list()} linked"
      "too little overlap ({found}; it takes {min_links}, and {min_overlap_percent}%)"
    }
    :below_farms_seen => "it would be below the farms seen, with those in villages that don't count"
  }
}
