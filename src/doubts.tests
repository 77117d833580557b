import random
import ./examples {
  Sketch, all_farms, farm, farms, half_read, near_miss, sketched, survey_of, village, village_of,
  weak_link, weaker_link, with_neighbors,
}
import ./holding { Hectares }
import ./survey { Village }

fn total(found: Survey) -> Int {
  all_farms(found) else panic("the test gives it enough overlap")
}

fn effects(surveys: [Survey]) -> List<(Text, Effect)> {
  ranked(surveys).map(doubt => (doubt.village, doubt.effect))
}

test "an effect is what a new survey would show, with that pair decided the other way" (
  more: u8,
  land_only: u8,
  subsidy_only: u8,
) {
  rest = village("A", 8 + Int(more) % 20, land_only % 20, subsidy_only % 20)
  linked = total(survey_of([rest, village("B", 1, 0, 0)], all_villages: 50))
  apart = total(survey_of([rest, village("B", 0, 1, 1)], all_villages: 50))
  expect effects([survey_of([rest, weak_link("B")], all_villages: 50)])
    == [("B", :moves(apart - linked))]
  expect effects([survey_of([rest, near_miss("B")], all_villages: 50)])
    == [("B", :moves(linked - apart))]
}

test "doubts are ranked across regions by their effects, and then by how close they were" {
  small = survey_of([village("A", 20, 5, 5), weaker_link("small")], all_villages: 3)
  large =
    survey_of([village("A", 20, 5, 5), weak_link("weak"), weaker_link("weaker")], all_villages: 300)
  on_the_edge = survey_of([village("A", 6, 0, 0), weak_link("edge")])
  expect ranked([small, large, on_the_edge]).map(doubt => doubt.village)
    == ["edge", "weaker", "weak", "small"]
}

test "one pair can decide whether there's an estimate" {
  expect effects([survey_of([village("A", 6, 0, 0), weak_link("B")])]) == [("B", :loses_estimate)]
  expect effects([survey_of([village("A", 6, 0, 0), near_miss("B")])]) == [("B", :gains_estimate)]
}

test "one pair can decide whether an estimate covers a half-read village" {
  // With the pair linked, 11 farms give 22, and 23 were seen. Apart, 12 give 24, and 24 were seen.
  rest = [half_read("C", 12), village("A", 10, 0, 0)]
  expect effects([survey_of(rest + [near_miss("B")], all_villages: 4)]) == [("B", :loses_estimate)]
  expect effects([survey_of(rest + [weak_link("B")], all_villages: 4)]) == [("B", :gains_estimate)]
}

test "sure links, and doubts that change nothing, aren't listed" {
  expect effects([survey_of([village("A", 20, 5, 5)], all_villages: 2)]).is_empty()
  expect effects([survey_of([weak_link("A"), near_miss("B")])]).is_empty()
}

// The pair has the same parcel, for 55 points.
fn scores_of_doubts(holder: Str, hectares: Hectares) -> List<(Int, Bool)> {
  owner = Holding { id: "L1", holder: "Ana Petrova", hectares: 1.0, parcels: ["1"] }
  claimant = Holding { ..owner, id: "S1", holder: Text(holder), hectares }
  in_region(survey_of([village_of("A", [owner], [claimant])]))
    .map(doubt => (doubt.score, doubt.is_link))
}

test "a link is weak from 55 to 79, and sure from 80" {
  expect scores_of_doubts("Boris Iliev", 0.5) == [(55, true)]
  expect scores_of_doubts("A. Petrova", 0.53) == [(79, true)]
  expect scores_of_doubts("A. Petrova", 0.54).is_empty()  // The size now adds one point.
}

test "a doubt shows the two holdings of its own pair" {
  sure = farms("A", 0, 3)
  owner = Holding { id: "L9", holder: "Ivo Marić", hectares: 2.5 }
  claimant = Holding { ..owner, id: "0" }
  found = in_region(survey_of([village_of("V", sure + [owner], sure + [claimant])]))
  expect found.map(doubt => (doubt.land.id, doubt.subsidy.id)) == [("L9", "0")]
}

test "a doubt that lowers the total is ranked by its size too" {
  rest = village("A", 20, 5, 5)
  surveys = [
    survey_of([rest, weak_link("up")], all_villages: 30),
    survey_of([rest, near_miss("down")], all_villages: 300),
  ]
  expect ranked(surveys).map(doubt => doubt.village) == ["down", "up"]
}

test "among near misses with one effect, the highest score comes first" {
  owner = Holding { id: "L1", holder: "Ivo Marić", hectares: 2.5, parcels: ["1"] }
  closer = village_of("50", [owner], [Holding { ..owner, hectares: 1.0, parcels: [] }])
  expect ranked([survey_of([village("A", 20, 5, 5), near_miss("45"), closer])])
      .map(doubt => doubt.village)
    == ["50", "45"]
}

fn ana(id: Str, hectares: Hectares) -> Holding { farm(id, "Ana Horvat", hectares) }

test "a wrong link can mean fewer farms, if both its holdings have other partners" {
  (land, subsidy) = ([ana("L1", 2.0), ana("L2", 1.5)], [ana("S1", 2.0), ana("S2", 2.6)])
  expect total(survey_of([with_neighbors(land, subsidy)])) == 90
  expect total(survey_of([with_neighbors(land, subsidy, ["L1,S1,different"])])) == 83
  expect in_region(survey_of([with_neighbors(land, subsidy)]))
      .map(doubt => (doubt.land.id, doubt.effect))
    == [("L1", :moves(-7)), ("L2", :moves(-7))]
}

test "a link that another would replace is counted, but can't lose the estimate and isn't listed" {
  land = farms("A", 0, 6) + [ana("L1", 2.0)]
  subsidy = farms("B", 0, 6) + [ana("S1", 2.0), ana("S2", 1.9)]
  found = survey_of([village_of("V", land, subsidy)])
  expect in_region(found).map(doubt => doubt.effect) == [:moves(0)] and ranked([found]).is_empty()
}

// Decides each doubt the other way in a new survey. Then it keeps one of those decisions and starts
// again, so that doubts are also tried beside earlier decisions.
fn expect_true_effects(land: [Holding], subsidy: [Holding], others: [Village]) {
  var rows = List<Text>()
  for _ in 0..3 {
    before = survey_of(others + [village_of("V", land, subsidy, rows)], all_villages: 9)
    var reversals = List<Text>()
    for doubt in in_region(before) {
      row = "{doubt.land.id},{doubt.subsidy.id},{if doubt.is_link { "different" } else { "same" }}"
      after = survey_of(others + [village_of("V", land, subsidy, rows + [row])], all_villages: 9)
      expect doubt.effect == match (all_farms(before), all_farms(after)) {
        (some(now), some(then)) => Effect.moves(then - now)
        (some(_), none) => :loses_estimate
        (none, some(_)) => :gains_estimate
        (none, none) => :still_withheld
      }

      reversals.push(row)
    }

    rows.push(reversals.get(reversals.size / 2) else return)
  }
}

type Sketches = List<Sketch> where it.size <= 8
type Few = Int where 0 <= it <= 9

test "each doubt's effect is what adding its one decision does, whoever competes for its holdings" (
  land: Sketches,
  subsidy: Sketches,
  sure_links: Few,
  left_out: Few,
) {
  others = [village("A", sure_links, 2, 2), half_read("B", 10 * left_out)]
  expect_true_effects(sketched("L", land), sketched("S", subsidy), others)
}

test "that's so among many namesakes too, where one decision can move a long chain of links" {
  var rng = random.new(each(0..60))
  (steps, step) = (1 + rng.below(12), 0.05 + 0.3 * rng.float())
  lists = ["L", "S"].map(prefix => List.filled_by(4 + rng.below(14), i => {
    ana("{prefix}{i}", (1.0 + step).powi(rng.below(steps)))
  }))

  expect_true_effects(lists[0], lists[1], [village("A", 9, 9, 9)])
}
