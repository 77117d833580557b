import csv

test "villages are grouped by region, and other columns are ignored" {
  expect parse("village,name,region\nS1,Ash,South\n N1 ,Elm,North\nS2,Oak, South\n") == [
    Region { name: "North", villages: ["N1"] },
    Region { name: "South", villages: ["S1", "S2"] },
  ]
}

test "a village can't be listed twice, even in another region" {
  expect parse("region,village\nNorth,V1\nSouth,V1\n") fails FrameError.repeated_village("V1")
}

test "a blank cell, a missing column and an empty frame are refused" {
  expect parse("region,village\nNorth, \n") fails csv.RecordError { line: 2, .. }
  expect parse("region\nNorth\n") fails csv.RecordError { .. }
  expect parse("region,village\n") fails FrameError.no_villages
}
