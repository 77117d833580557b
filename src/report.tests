import csv
import ./examples {
  Sketch, verdicts_of, farms, half_read, half_read_of, near_miss, rows_for, sketched, survey_of,
  village, village_of, weak_link, with_tenants,
}
import ./sheet

// Its estimate is 2,000 farms, with no doubts or warnings.
fn sound_north() -> Survey {
  survey_of([village("A", 9, 4, 5), village("B", 0, 0, 0)], all_villages: 200)
}

test "a whole report, in which one region has too little overlap" {
  drawn = [village("C", 2, 8, 9), half_read("D", 3)]
  expected = """
    THE SAMPLE (seed 2027)
    Region  Villages  Drawn  Counted  On both  Land only  Subsidy only  Farms seen
    North        200      2        2        9          4             5          18
    South          5      2        1        2          8             9          19

    ESTIMATED FARMS
    Region                 On a list  On neither  All farms  Standard error
    North                      1,800         200      2,000           1,990
    South                no estimate
    Only 1 of 2 regions        1,800         200      2,000           1,990

    WARNINGS
    - South has no estimate: too little overlap (2 of the shorter list's 10 linked; it takes 7, and 10%).
    - Village D in South doesn't count (subsidy register: it timed out).

    DOUBTFUL LINKS
    There are none.

    {assumptions}
    """
  expect render("2027", [sound_north(), survey_of(drawn, all_villages: 5, region: "South")])
    == expected
}

test "with an estimate for each region, there's a total and no warning" {
  text = render("2027", [sound_north(), survey_of([village("C", 7, 2, 4)], region: "South")])
  expect text.contains("\nTotal       1,813         201      2,014           1,990\n")
  expect not text.contains("WARNINGS") and text.contains("the two lists are independent")
}

test "with no estimate at all, there's no total" {
  text = render("2027", [survey_of([half_read("D", 3)], all_villages: 5, region: "South")])
  expect text.contains("South   no estimate\n\nWARNINGS\n- South has no estimate: no village had")
}

test "a name can't send escapes to the terminal" {
  text = render("2027", [survey_of([half_read("\u{1b}", 3)], region: "\u{1b}[2J")])
  expect not text.contains("\u{1b}")
}

fn doubtful_north() -> Survey {
  drawn = [village("A", 8, 3, 4), near_miss("B"), weak_link("C")]
  survey_of(drawn, all_villages: 300)
}

test "each doubtful link is shown with its effect and both of its holdings" {
  expected = """
    DOUBTFUL LINKS (a score of 55 makes a link, and 80 a sure one)
    Region  Weak links  Farms if all are wrong  Near misses  Farms if all are links
    North            1                   2,233            1                   1,809

    THOSE THAT WOULD MOST CHANGE THE RESULT (2 of 2)
    - North, village C, score 65: 233 farms more if this link is wrong
        land     L1  Ivo Marić  2.50 ha  7/1
        subsidy  S1  Ivo Marić  2.50 ha  (no parcels)
    - North, village B, score 45: 191 farms fewer if this near miss is a link
        land     L1  Ivo Marić  2.50 ha  7/1
        subsidy  S1  Ivo Marić  2.50 ha  8, 9

    {assumptions}
    """
  expect render("2027", [doubtful_north()]).ends_with(expected)
}

test "the list of doubtful links can be shortened" {
  text = render("2027", [doubtful_north()], max_doubts: 1)
  expect text.contains("(1 of 2)\n- North, village C") and not text.contains("village B")
}

test "if one village stands for a region, its error and the total's are unknown" {
  south = survey_of([village("C", 7, 2, 4)], all_villages: 2, region: "South")
  expect render("2027", [sound_north(), south]).count("unknown") == 2
}

test "each reason for having no estimate is given, and no figure is" {
  (drawn, reason) = each(
    ([half_read("A", 3), half_read("B", 3)], "no village had both its lists read completely"),
    (
      [village("A", 3, 1, 2), village("B", 3, 0, 0)],
      "too little overlap (6 of the shorter list's 7 linked; it takes 7, and 10%)",
    ),
    (
      [village("A", 10, 0, 0), half_read("B", 11)],
      "it would be below the farms seen, with those in villages that don't count",
    ),
  )
  text = render("2027", [survey_of(drawn, all_villages: 2, region: "South")])
  expect text.contains("South   no estimate\n\nWARNINGS\n- South has no estimate: {reason}.\n")
}

test "a doubt that decides whether there's an estimate says so" {
  (pair, row, effect) = each(
    (
      weak_link("B"),
      "1             no estimate            0                      14",
      "score 65: no estimate if this link is wrong",
    ),
    (
      near_miss("B"),
      "0             no estimate            1                      14",
      "score 45: an estimate if this near miss is a link",
    ),
  )
  text = render("2027", [survey_of([village("A", 6, 0, 0), pair], all_villages: 4)])
  expect text.contains("{row}\n") and text.contains("- North, village B, {effect}\n")
}

test "a doubt that would change no total is counted, but isn't listed" {
  text = render("2027", [survey_of([weak_link("A")])])
  expect text.contains("North            1             no estimate")
    and not text.contains("THOSE THAT")
}

test "what a register left out of a doubtful holding is marked, and what it sent can't hold escapes" {
  owner = Holding { id: "L1", parcels: ["1"] }
  claimant = Holding { id: "S\u{1b}", holder: "\u{1b}[2J\nTotal", parcels: ["1\u{1b}", "1"] }
  drawn = [village("A", 9, 4, 5), village_of("\u{1b}", [owner], [claimant])]
  text = render("\u{1b}", [survey_of(drawn, all_villages: 2, region: "\u{1b}")])
  expect text.contains("(no name)") and text.contains("(no size)")
  expect not text.contains("\u{1b}") and text.count("\nTotal") == 1
}

// Kinds of region, with figures that were worked out by hand.
table Kind | all_villages: Size | sampled: Str | listed: Int | missed: Int | variance: F64
    | warnings: Int {
  whole    | 4 | "4 2 2 18 8 10 36" | 72 | 8  | 17.3518 | 0
  patchy   | 5 | "5 5 2 18 8 10 36" | 90 | 11 | 21.6898 | 3
  thin     | 5 | "5 1 1 2 8 9 19"   | 0  | 0  | 0.0     | 1
  doubtful | 5 | "5 5 5 10 5 6 21"  | 21 | 3  | 5.6198  | 0
}

fn Kind.survey(self, region: Str) -> Survey {
  drawn: List<survey.Village> = match self {
    :whole => [village("A", 9, 4, 5), village("B", 9, 4, 5)]
    :patchy => [
      half_read("A", 3),
      village("B", 9, 4, 5),
      half_read("C", 0),
      village("D", 9, 4, 5),
      half_read("E", 1),
    ]
    :thin => [village("A", 2, 8, 9)]
    :doubtful => [
      near_miss("A"),
      weak_link("B"),
      village("C", 8, 3, 4),
      near_miss("D"),
      weak_link("E"),
    ]
  }

  survey_of(drawn, all_villages: @all_villages, region: region)
}

fn figures_of(kinds: [Kind]) -> Text {
  (listed, missed) = (kinds.sum(kind => kind.listed), kinds.sum(kind => kind.missed))
  "{listed} {missed} {listed + missed} {kinds.sum(kind => kind.variance).sqrt().round()}"
}

type Kinds = List<Kind> where 1 <= it.size <= 6

test "in any mix of regions, each has its own rows and warnings, and the total adds up" (
  kinds: Kinds,
) {
  text = render("2027", List.filled_by(kinds.size, i => kinds[i].survey("R{i}")), max_doubts: 99)
  for i, kind in kinds {
    var expected: List<Text> = ["R{i} {kind.sampled}"]
    expected.push(if kind is :thin { "R{i} no estimate" } else { "R{i} {figures_of([kind])}" })
    if kind is :doubtful { expected.push("R{i} 2 29 2 20") }
    expect rows_for("R{i}", text) == expected
    expect text.count("- R{i} has no estimate") + text.count("in R{i} doesn't count")
      == kind.warnings
    expect text.count("- R{i}, village") == if kind is :doubtful { 4 } else { 0 }
  }

  estimated = kinds.count(kind => kind is not :thin)
  label = if estimated == kinds.size { "Total" } else { "Only {estimated} of {kinds.size} regions" }
  sums = rows_for("Total", text) + rows_for("Only", text)
  if estimated == 0 {
    expect sums.is_empty()
  } else {
    expect sums == ["{label} {figures_of(kinds)}"]
  }
}

test "a long list of warnings or doubts is printed in full" {
  drawn =
    List.filled_by(400, i => if i % 2 == 0 { half_read("V{i}", 1) } else { weak_link("V{i}") })
  text = render("2027", [survey_of(drawn, all_villages: 4000)], max_doubts: 200)
  expect text.count("doesn't count") == 200 and text.count("if this link is wrong") == 200
  expect not text.contains("unknown")
}

// The other tests take these words from the code, so they'd pass whatever they said.
test "the report says what independence means, and which way it's likely to be wrong" {
  expect render("2027", [sound_north()])
    .replace("\n", " ")
    .contains(
      "The estimates assume that the two lists are independent: being on one makes a farm no more "
        + "and no less likely to be on the other. Two lists can't test that. If registered land helps "
        + "to get a subsidy, or both lists tend to miss the same small farms, more are missing than is shown here."
    )
}

test "decisions that were applied are counted after the estimates, and the others are warned of" {
  (land, subsidy) = (farms("L", 0, 10), farms("S", 1, 11))
  rows = ["L0,S10,same", "L1,S1,same", "L2,S2,different", "L99,S3,same", "S4,L4,different"]
  drawn = [
    village_of("C", land, subsidy, rows),
    half_read_of("D", land, subsidy[..1], ["L0,S1,same", "L2,S2,same"]),
  ]
  undrawn = [survey.Undrawn { code: "E", verdicts: verdicts_of(["L1,S\u{1b},different"]) }]
  south = survey_of(drawn, all_villages: 3, region: "South", undrawn: undrawn)

  expected = """
    unknown

    DECISIONS
    Region  Same  Different
    North      0          0
    South      3          1

    WARNINGS
    - Village D in South doesn't count (subsidy register: it timed out).
    - The decision on L99 and S3 of village C in South changes nothing (the land holding wasn't read).
    - The decision on S4 and L4 of village C in South changes nothing (neither holding was read).
    - The decision on L2 and S2 of village D in South changes nothing (the subsidy holding wasn't read).
    - The decision on L1 and S\u{fffd} of village E in South changes nothing (the village wasn't drawn).

    DOUBTFUL LINKS
    There are none.
    """
  expect render("2027", [sound_north(), south], has_decisions: true).contains(expected)
}

test "a rounded report says so, and rounds the totals but not the errors, counts or effects" {
  expected = """
    THE SAMPLE (seed 2027)
    Region  Villages  Drawn  Counted  On both  Land only  Subsidy only  Farms seen
    North        300      3        3        9          4             5          18

    ESTIMATED FARMS (in multiples of 1,000)
    Region  On a list  On neither  All farms  Standard error
    North       2,000           0      2,000           1,474
    Total       2,000           0      2,000           1,474
    Figures are rounded separately, so they may not add up.

    DOUBTFUL LINKS (a score of 55 makes a link, and 80 a sure one)
    Region  Weak links  Farms if all are wrong  Near misses  Farms if all are links
    North            1                   2,000            1                   2,000

    THOSE THAT WOULD MOST CHANGE THE RESULT (2 of 2)
    - North, village C, score 65: 233 farms more if this link is wrong
    """
  expect render("2027", [doubtful_north()], step: 1000).starts_with(expected)
}

test "the last row is rounded from the exact sums, and not added up from rounded ones" {
  text = render("2027", [Kind.whole.survey("A"), Kind.whole.survey("B")], step: 50)
  expect rows_for("B", text)[1] == "B 50 0 100 4"          // from 72, 8 and 80
  expect rows_for("Total", text) == ["Total 150 0 150 6"]  // from 144, 16 and 160
}

test "with no estimate at all, a rounded report still says that it's rounded" {
  text = render("2027", [Kind.thin.survey("South")], step: 10)
  expect text.contains("\nESTIMATED FARMS (in multiples of 10)\n")
  expect text.contains("South   no estimate\nFigures are rounded separately")
}

test "rounding doesn't take all farms below those seen, even in a village that doesn't count" {
  // One village of 60 farms stands for two, so there are 120.
  (left_out, all_farms) = each((0, 100), (40, 100), (41, 200), (60, 200))
  drawn = [village("A", 60, 0, 0), half_read("B", left_out)]
  text = render("2027", [survey_of(drawn, all_villages: 2)], step: 100)
  expect rows_for("North", text)[1] == "North 100 0 {all_farms} unknown"
  expect rows_for("Total", text) == ["Total 100 0 {all_farms} unknown"]
}

test "the last row covers the farms seen in the regions that it adds up, and in no others" {
  (farms_seen, all_farms) = each((50, 100), (51, 200))
  regions = [
    survey_of([village("A", 50, 0, 0)], region: "A"),
    survey_of([village("B", farms_seen, 0, 0)], region: "B"),
    Kind.thin.survey("C"),
  ]
  expect rows_for("Only", render("2027", regions, step: 100))
    == ["Only 2 of 3 regions 100 0 {all_farms} 0"]
}

test "a rounded figure under the doubts covers the farms that there would then be" {
  // There would be 4 farms more than the sure links if the weak link were wrong, and 2 more if the
  // near miss were a link.
  (sure, if_wrong, if_links) = each((16, 20, 20), (17, 30, 20), (18, 30, 20), (19, 30, 30))
  drawn = [village("A", sure, 0, 0), weak_link("B"), near_miss("C")]
  text = render("2027", [survey_of(drawn, all_villages: 3)], step: 10)
  expect rows_for("North", text)[2] == "North 1 {if_wrong} 1 {if_links}"
}

// Rounds by counting up in steps, for as long as that's no further off or is too few.
fn rounded_slowly(figure: Int, step: Int, at_least: Int = 0) -> Text {
  var shown = 0
  while (shown + step - figure).abs() <= (shown - figure).abs() or shown < at_least {
    shown += step
  }

  shown.with_commas()
}

fn rounded_figures_of(kinds: [Kind], step: Int) -> Text {
  (listed, missed) = (kinds.sum(kind => kind.listed), kinds.sum(kind => kind.missed))
  seen = kinds.sum(kind => match kind {
    :whole => 36
    :patchy => 40
    :thin => 0
    :doubtful => 21
  })

  "{rounded_slowly(listed, step)} {rounded_slowly(missed, step)} "
    + "{rounded_slowly(listed + missed, step, at_least: seen)} "
    + "{kinds.sum(kind => kind.variance).sqrt().round()}"
}

type SmallStep = Int where 2 <= it <= 120

test "in any mix of regions, rounding changes its own figures and nothing else" (
  kinds: Kinds,
  small: SmallStep,
  large: Step,
) {
  step: Step = each(small, max(large, 2))
  surveys = List.filled_by(kinds.size, i => kinds[i].survey("R{i}"))

  var expected = rows_for("", render("2027", surveys))
    .join("\n")
    .replace("ESTIMATED FARMS", "ESTIMATED FARMS (in multiples of {step.with_commas()})")
  for i, kind in kinds {
    expected = expected
      .replace("R{i} {figures_of([kind])}\n", "R{i} {rounded_figures_of([kind], step)}\n")
      .replace(
        "R{i} 2 29 2 20\n",
        "R{i} 2 {rounded_slowly(29, step, 23)} 2 {rounded_slowly(20, step, 19)}\n",
      )
  }

  for label in ["Total", "regions"] {
    expected = expected.replace(
      "{label} {figures_of(kinds)}\n",
      "{label} {rounded_figures_of(kinds, step)}\n",
    )
  }

  expect rows_for("", render("2027", surveys, step: step))
      .join("\n")
      .replace("\nFigures are rounded separately, so they may not add up.", "")
    == expected
}

test "pairs with a parcel in common are counted in place of saying that nothing is doubtful" {
  regions = [survey_of([with_tenants("A", 20)])]
  expected = """
    DOUBTFUL LINKS
    Unlinked pairs with a parcel in common: 20. The command review lists them.

    {assumptions}
    """
  text = render("2027", regions)
  expect rows_for("Total", text) == ["Total 50 36 86 16"] and text.ends_with(expected)
  expect warnings(regions).is_empty()
}

test "the pairs of all regions are counted after the table of doubts, and never rounded" {
  drawn = List.filled_by(50, i => with_tenants("V{i}", 20))
  regions = [
    survey_of(drawn, all_villages: 50, region: "East"),
    doubtful_north(),
    survey_of([with_tenants("A", 3)], region: "South"),
  ]
  (step, last_cell) = each((1, "1,809"), (100, "1,800"))
  expect render("2027", regions, step: step).contains(
    " {last_cell}\nUnlinked pairs with a parcel in common: 1,003. The command review lists them.\n"
      + "\nTHOSE THAT WOULD"
  )
}

test "a pair with a parcel in common isn't counted if its land or its subsidy holding is linked" {
  whole = Holding { id: "W", holder: "Ivo Marić", parcels: ["a", "b", "c", "d"] }
  part = Holding { id: "P", holder: "Vera Koleva", hectares: 1.0, parcels: ["a"] }
  (land_partner, subsidy_partner) = (each(false, true), each(false, true))

  var land: List<Holding> = [whole], subsidy: List<Holding> = [part]
  if land_partner { subsidy.push(Holding { ..whole, parcels: ["b", "c", "d"] }) }
  if subsidy_partner { land.push(Holding { ..part, parcels: [] }) }

  drawn = [village_of("A", land, subsidy)]
  expect rows_for("Unlinked", render("2027", [survey_of(drawn, all_villages: 1)]))
    == if land_partner or subsidy_partner {
      []
    } else {
      ["Unlinked pairs with a parcel in common: 1. The command review lists them."]
    }
}

type FewHoldings = List<Sketch> where 1 <= it.size <= 3
type Answer = undecided | same | different
data Drawn { land: FewHoldings, subsidy: FewHoldings, on_first_pair: Answer, is_cut_short: Bool }
type FewVillages = List<Drawn> where it.size <= 3

fn Drawn.village(self, code: Str) -> survey.Village {
  // Sketches seldom have just a small part in common, so the first owner also lets to every
  // claimant.
  var land = sketched("L", @land), subsidy = sketched("S", @subsidy)
  land[0].parcels.append(List.filled_by(3, i => "let {i}"))
  for i in 0..subsidy.size { subsidy[i].parcels.push("let {i}") }

  row = "L0,S0,{if @on_first_pair is :undecided { "" } else { @on_first_pair.name }}"
  if @is_cut_short {
    half_read_of(code, land, subsidy, [row])
  } else {
    village_of(code, land, subsidy, [row])
  }
}

test "the report accounts for each row of the sheet that a clerk would have to fill in" (
  east: FewVillages,
  west: FewVillages,
) {
  regions = [("East", east), ("West", west)].map(((region, villages)) => {
    drawn = List.filled_by(villages.size, i => villages[i].village("{region}{i}"))
    survey_of(drawn, all_villages: 3, region: region)
  })

  open = csv.rows(sheet.render(regions), ',')[1..].filter(row => row[4].is_empty())
  text = render("2027", regions, max_doubts: 0)
  section = text.cut_text("DOUBTFUL LINKS").1 else panic("every report has that section")
  expect section.contains("There are none.") == open.is_empty()

  for region in regions {
    statuses = open.filter(row => row[0] == region.region).map(row => row[5])
    counts = ["weak link", "near miss"].map(status => statuses.count(other => other == status))
    shown = rows_for(region.region, section).map(row => row.replace("no estimate", "none"))
    expect shown.map(row => [1, 3].map(cell => row.words().get(cell)?.to_int() else -1))
      == if counts.sum() == 0 { [] } else { [counts] }
  }

  in_common = open.count(row => row[5] == "common parcel")
  line = "Unlinked pairs with a parcel in common: {in_common}. The command review lists them."
  expect rows_for("Unlinked", section) == if in_common == 0 { [] } else { [line] }
}
