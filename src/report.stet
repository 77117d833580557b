// Lays out the report that the census unit reads.
import printf
import unicode { Align }
import ./doubts { Doubt, Effect }
import ./estimate { Estimate }
import ./evidence { link_score, sure_score }
import ./holding { Holding }
import ./precision
import ./rounding { Step }
import ./survey { Survey }
import ./warnings { warnings }

const assumptions = """
  ASSUMPTIONS
  The estimates assume that the two lists are independent: being on one makes a farm no more and
  no less likely to be on the other. Two lists can't test that. If registered land helps to get a
  subsidy, or both lists tend to miss the same small farms, more are missing than is shown here.
  They also assume that the links are right, that each entry is one working farm, filed under the
  same village in both lists, and that the villages that count are typical of their region.
  A standard error covers chance alone, and none of these assumptions.

  """

pub fn render(
  seed: Str,
  surveys: [Survey],
  max_doubts: Size = 10,
  has_decisions: Bool = false,
  step: Step = 1,
) -> Text {
  claim result.ends_with(assumptions)
  claim every warning in warnings(surveys) {
    result.contains(printf.replace_control_chars(warning))
  }

  sections = [
    sample_section(seed, surveys),
    estimate_section(surveys, step),
    if has_decisions { decision_section(surveys) } else { "" },
    warning_section(surveys),
    doubt_section(surveys, step),
    doubt_list(surveys, max_doubts),
  ]
  sections.filter(section => not section.is_empty()).join("\n") + "\n" + assumptions
}

fn sample_section(seed: Str, surveys: [Survey]) -> Text {
  var rows: List<List<Text>> = [
    [
      "Region", "Villages", "Drawn", "Counted", "On both", "Land only", "Subsidy only",
      "Farms seen",
    ],
  ]
  for region in surveys {
    basis = region.basis()
    counts = basis.tally
    villages: List<Int> = [basis.all_villages, region.drawn.size, basis.counted_villages]
    farms: List<Int> = [counts.both, counts.land_only, counts.subsidy_only, counts.seen()]
    rows.push(number_row(region.region, villages + farms))
  }

  "THE SAMPLE (seed {printf.replace_control_chars(seed)})\n" + number_table(rows)
}

// One row of estimates, for a region or for several, before it's rounded.
data Figures { farms: Estimate, farms_seen: Int, variance: F64? }

fn estimate_section(surveys: [Survey], step: Step) -> Text {
  claim before number_row(_, shown) {
    every figure in shown { figure % step == 0 }
  }

  // However it's rounded, "All farms" covers the farms seen in its own region, or in all those that
  // have an estimate.
  claim before number_row(name, shown) {
    surveys.any(region => name == region.region and shown[2] >= farms_seen_in(region))
      or shown[2] >= farms_to_cover(surveys)
  }

  var rows: List<List<Text>> = [
    ["Region", "On a list", "On neither", "All farms", "Standard error"],
  ]
  var estimated = List<Figures>()
  for at, region in surveys {
    invariant estimated.sum(figures => figures.farms_seen) == farms_to_cover(surveys[..at])

    match region.outcome() {
      :estimated(farms) => {
        figures = Figures {
          farms,
          farms_seen: region.basis().farms_seen(),
          variance: precision.variance(region.tallies(), region.all_villages),
        }

        rows.push(estimate_row(region.region, figures, step))
        estimated.push(figures)
      }
      :withheld(_) => rows.push([region.region, "no estimate"])
    }
  }

  if not estimated.is_empty() {
    is_whole = estimated.size == surveys.size
    label = if is_whole { "Total" } else { "Only {estimated.size} of {surveys.size} regions" }
    rows.push(estimate_row(label, added_up(estimated), step))
  }

  if step == 1 { return "ESTIMATED FARMS\n" + number_table(rows) }
  "ESTIMATED FARMS (in multiples of {step.with_commas()})\n"
    + number_table(rows)
    + "Figures are rounded separately, so they may not add up.\n"
}

spec fn farms_seen_in(region: Survey) -> Int {
  region.drawn.sum(village => village.finding.farms_seen())
}

spec fn farms_to_cover(surveys: [Survey]) -> Int {
  surveys.sum(region => if region.outcome() is :estimated(_) { farms_seen_in(region) } else { 0 })
}

// Regions are sampled separately, so their variances add up too.
fn added_up(regions: [Figures]) -> Figures {
  variances = regions.filter_map(region => region.variance)
  Figures {
    farms: Estimate {
      listed: regions.sum(region => region.farms.listed),
      missed: regions.sum(region => region.farms.missed),
    },
    farms_seen: regions.sum(region => region.farms_seen),
    variance: if variances.size == regions.size { variances.sum() } else { none },
  }
}

fn estimate_row(label: Str, figures: Figures, step: Step) -> List<Text> {
  farms = figures.farms
  var cells = number_row(label, [
    rounding.nearest(farms.listed, step),
    rounding.nearest(farms.missed, step),
    rounding.covering(farms.total(), figures.farms_seen, step),
  ])

  cells.push(figures.variance.map(variance => standard_error(variance)) else "unknown")
  cells
}

fn standard_error(variance: F64) -> Text {
  (variance.sqrt().round().to_int()
    else panic("a variance is finite and not negative")).with_commas()
}

fn number_row(label: Str, numbers: [Int]) -> List<Text> {
  var cells: List<Text> = [label]
  cells + numbers.map(number => number.with_commas())
}

fn number_table(rows: [List<Text>]) -> Text {
  alignments = List.filled_by(rows[0].size, column => if column == 0 { Align.left } else { :right })
  unicode.format_table(rows, alignments)
}

fn decision_section(surveys: [Survey]) -> Text {
  var rows: List<List<Text>> = [["Region", "Same", "Different"]]
  for region in surveys {
    rows.push(number_row(region.region, [region.applied(:same), region.applied(:different)]))
  }

  "DECISIONS\n" + number_table(rows)
}

fn warning_section(surveys: [Survey]) -> Text {
  claim every warning in warnings(surveys) {
    result.contains(printf.replace_control_chars(warning))
  }

  lines = warnings(surveys).map(warning => "- {printf.replace_control_chars(warning)}\n")
  if lines.is_empty() { "" } else { "WARNINGS\n" + lines.join("") }
}

fn doubt_section(surveys: [Survey], step: Step) -> Text {
  rows = surveys.filter_map(region => doubt_row(region, step))
  scores = " (a score of {link_score} makes a link, and {sure_score} a sure one)"
  heading = if rows.is_empty() { "DOUBTFUL LINKS" } else { "DOUBTFUL LINKS" + scores }
  body = doubt_table(rows) + common_parcel_line(surveys)
  "{heading}\n{if body.is_empty() { "There are none.\n" } else { body }}"
}

fn doubt_table(rows: [List<Text>]) -> Text {
  if rows.is_empty() { return "" }
  header: List<List<Text>> = [
    ["Region", "Weak links", "Farms if all are wrong", "Near misses", "Farms if all are links"],
  ]
  number_table(header + rows)
}

// A region without doubts has no row.
fn doubt_row(region: Survey, step: Step) -> List<Text>? {
  doubtful = doubts.in_region(region)
  if doubtful.is_empty() { return none }
  weak_links = doubtful.count(doubt => doubt.is_link)
  near_misses = doubtful.size - weak_links
  [
    region.region,
    weak_links.with_commas(),
    total_with(region, -weak_links, step),
    near_misses.with_commas(),
    total_with(region, near_misses, step),
  ]
}

fn common_parcel_line(surveys: [Survey]) -> Text {
  pairs = surveys.sum(region => region.common_parcel_pairs())
  if pairs == 0 { return "" }
  "Unlinked pairs with a parcel in common: {pairs.with_commas()}. The command review lists them.\n"
}

fn total_with(region: Survey, more_links: Int, step: Step) -> Text {
  // Even when it's rounded, it covers the farms that there would then be.
  claim if doubts.outcome_with(region.basis(), more_links) is :estimated(_) {
    any rounding.covering(_, _, _) returned shown {
      result == shown.with_commas()
        and shown % step == 0
        and shown >= farms_seen_in(region) - more_links
    }
  } else {
    result == "no estimate"
  }

  basis = region.basis()
  :estimated(farms) = doubts.outcome_with(basis, more_links) else return "no estimate"

  // Each new link makes one farm of two that were seen.
  rounding.covering(farms.total(), basis.farms_seen() - more_links, step).with_commas()
}

fn doubt_list(surveys: [Survey], max_doubts: Size) -> Text {
  ranked = doubts.ranked(surveys)
  shown = ranked.first_items(max_doubts)
  if shown.is_empty() { return "" }

  heading =
    "THOSE THAT WOULD MOST CHANGE THE RESULT ({shown.size} of {ranked.size.with_commas()})\n"
  heading + shown.map(doubt => doubt_entry(doubt)).join("")
}

fn doubt_entry(doubt: Doubt) -> Text {
  condition = if doubt.is_link { "if this link is wrong" } else { "if this near miss is a link" }
  summary = "{doubt.region}, village {doubt.village}, score {doubt.score}"
  heading = printf.replace_control_chars("- {summary}: {describe(doubt.effect)} {condition}")
  rows = [holding_row("    land", doubt.land), holding_row("    subsidy", doubt.subsidy)]
  "{heading}\n{unicode.format_table(rows, [:left, :left, :left, :right])}"
}

fn describe(effect: Effect) -> Text {
  match effect {
    :moves(farms) if farms < 0 => (-farms).with_noun("farm", "farms") + " fewer"
    :moves(farms) => farms.with_noun("farm", "farms") + " more"
    :loses_estimate => "no estimate"
    :gains_estimate => "an estimate"
    :still_withheld => "still no estimate"
  }
}

fn holding_row(label: Str, entry: Holding) -> List<Text> {
  [
    label,
    entry.id,
    entry.holder else "(no name)",
    entry.hectares.map(size => "{size.to_fixed(2)} ha") else "(no size)",
    if entry.parcels.is_empty() { "(no parcels)" } else { entry.parcels.join(", ") },
  ]
}
