import ./examples { near_miss, village, weak_link, weaker_link }
import ./survey { Village }

fn region(all_villages: Size, drawn: [Village]) -> Survey {
  Survey { region: "North", all_villages, drawn }
}

fn total(found: Survey) -> Int {
  :estimated(farms) = found.outcome() else panic("the test gives it enough overlap")
  farms.total()
}

fn effects(surveys: [Survey]) -> List<(Text, Effect)> {
  ranked(surveys).map(doubt => (doubt.village, doubt.effect))
}

test "an effect is what a new survey would show, with that pair decided the other way" (
  more: u8,
  land_only: u8,
  subsidy_only: u8,
) {
  rest = village("A", 8 + Int(more) % 20, land_only % 20, subsidy_only % 20)
  linked = total(region(50, [rest, village("B", 1, 0, 0)]))
  apart = total(region(50, [rest, village("B", 0, 1, 1)]))
  expect effects([region(50, [rest, weak_link("B")])]) == [("B", :moves(apart - linked))]
  expect effects([region(50, [rest, near_miss("B")])]) == [("B", :moves(linked - apart))]
}

test "doubts are ranked across regions by their effects, and then by how close they were" {
  small = region(3, [village("A", 20, 5, 5), weaker_link("small")])
  large = region(300, [village("A", 20, 5, 5), weak_link("weak"), weaker_link("weaker")])
  on_the_edge = region(2, [village("A", 6, 0, 0), weak_link("edge")])
  expect ranked([small, large, on_the_edge]).map(doubt => doubt.village)
    == ["edge", "weaker", "weak", "small"]
}

test "one pair can decide whether there's an estimate" {
  expect effects([region(2, [village("A", 6, 0, 0), weak_link("B")])]) == [("B", :loses_estimate)]
  expect effects([region(2, [village("A", 6, 0, 0), near_miss("B")])]) == [("B", :gains_estimate)]
}

test "sure links, and doubts that change nothing, aren't listed" {
  expect effects([region(2, [village("A", 20, 5, 5)])]).is_empty()
  expect effects([region(2, [weak_link("A"), near_miss("B")])]).is_empty()
}
