import ./examples { half_read, survey_of, village }

test "a village that doesn't count is named with both registers' reasons" {
  finding = survey.examine(:incomplete("no answer", []), :incomplete("404", []))
  drawn = [village("A", 10, 0, 0), survey.Village { code: "B", finding }]
  expect warnings([survey_of(drawn, all_villages: 2, region: "South")])
    == ["Village B in South doesn't count (land register: no answer; subsidy register: 404)."]
}

test "a counted village is warned of just if one list is empty and the other has 10 or more" {
  (land, subsidy) = (each(0, 1, 9, 10, 11, 40), each(0, 1, 9, 10, 11, 40))
  (neighbor, others) = each((village("A", 10, 0, 0), 0), (half_read("A", 12), 2))
  drawn = [neighbor, village("B", 0, land, subsidy)]
  sound = survey_of([village("A", 9, 4, 5), village("B", 0, 0, 0)], all_villages: 200)
  lines = warnings([sound, survey_of(drawn, all_villages: 2, region: "South")])

  start = "Village B in South counts, but its list in the"
  expected: List<Text> = match (land, subsidy) {
    (0, 10..=40) => ["{start} land register is empty, and the other has {subsidy} holdings."]
    (10..=40, 0) => ["{start} subsidy register is empty, and the other has {land} holdings."]
    else => []
  }

  expect lines[others..] == expected
}
