import ./examples { half_read, village }

fn north() -> Survey {
  Survey {
    region: "North",
    all_villages: 200,
    drawn: [village("A", 9, 4, 5), village("B", 0, 0, 0)],
  }
}

test "a whole report, in which one region has too little overlap" {
  drawn = [village("C", 2, 8, 9), half_read("D", 3)]
  expected = """
    THE SAMPLE (seed 2027)
    Region  Villages  Drawn  Counted  On both  Land only  Subsidy only  Farms seen
    North        200      2        2        9          4             5          18
    South          5      2        1        2          8             9          19

    ESTIMATED FARMS
    Region                 On a list  On neither  All farms
    North                      1,800         200      2,000
    South                no estimate
    Only 1 of 2 regions        1,800         200      2,000

    WARNINGS
    - South has no estimate: too little overlap (2 of the shorter list's 10 linked; it takes 7, and 10%).
    - Village D in South doesn't count (subsidy register: it timed out).

    {assumptions}
    """
  expect render("2027", [north(), Survey { region: "South", all_villages: 5, drawn }]) == expected
}

test "with an estimate for each region, there's a total and no warning" {
  text = render("2027", [
    north(),
    Survey { region: "South", all_villages: 1, drawn: [village("C", 7, 2, 4)] },
  ])
  expect text.contains("\nTotal       1,813         201      2,014\n")
  expect not text.contains("WARNINGS") and text.contains("the two lists are independent")
}

test "with no estimate at all, there's no total" {
  text = render("2027", [Survey { region: "South", all_villages: 5, drawn: [half_read("D", 3)] }])
  expect text.contains("South   no estimate\n\nWARNINGS\n- South has no estimate: no village had")
}

test "a name can't send escapes to the terminal" {
  text = render("2027", [
    Survey { region: "\u{1b}[2J", all_villages: 1, drawn: [half_read("\u{1b}", 3)] },
  ])
  expect not text.contains("\u{1b}")
}
