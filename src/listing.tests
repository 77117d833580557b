import ./examples { entries }

fn page(ids: [Str], total: Size, next: Text? = none) -> Page {
  Page { village: "V1", total, entries: entries(ids.map(id => Holding { id: Text(id) })), next }
}

// Returns the ids in the list, or none if it goes on after these pages.
fn ids_read(pages: [Page]) -> Text? {
  var reading = Reading("V1")
  for sent in pages {
    if reading.add(sent) is :complete(list) { return list.holdings.map(entry => entry.id).join("") }
  }

  none
}

test "a list is complete at its last page" {
  expect ids_read([page(["a", "b"], 3, "2")]) is none
  expect ids_read([page(["a", "b"], 3, "2"), page(["c"], 3)]) == "abc"
  expect ids_read([page(["a"], 1, "2"), page([], 1)]) == "a"
  expect ids_read([page([], 0)]) == ""
}

test "the holdings have to add up to the total" {
  expect ids_read([page(["a"], 2)]) fails Flaw.too_few
  expect ids_read([page(["a", "b"], 1, "2")]) fails Flaw.too_many
}

test "a repeated holding can't make up for a missing one" {
  expect ids_read([page(["a"], 2, "2"), page(["a"], 2)]) fails Flaw.repeated_holding
}

test "pages have to be of one village, and one state of its list" {
  expect ids_read([Page { ..page(["a"], 1), village: "V2" }]) fails Flaw.wrong_village
  expect ids_read([
    page(["a"], 2, "2"),
    Page { ..page(["c"], 2), village: "V2" },
  ]) fails Flaw.wrong_village
  expect ids_read([page(["a"], 3, "2"), page(["c"], 2)]) fails Flaw.changed
  expect ids_read([page(["a"], 1, "2"), page(["c"], 2)]) fails Flaw.changed
  expect ids_read([
    page(["a"], 2, "2"),
    Page { ..page(["c"], 2), revision: "8" },
  ]) fails Flaw.changed
}

fn revision(which: Int) -> Text? {
  if which == 0 { none } else { ["", "7", "8"][which - 1] }
}

test "all pages need the same revision, and a missing one only agrees with a missing one" {
  (first, second, third) = (each(0..4), each(0..4), each(0..4))
  pages = [
    Page { ..page(["a"], 3, "2"), revision: revision(first) },
    Page { ..page(["b"], 3, "3"), revision: revision(second) },
    Page { ..page(["c"], 3), revision: revision(third) },
  ]
  if first == second and second == third {
    expect ids_read(pages) == "abc"
  } else {
    expect ids_read(pages) fails Flaw.changed
  }
}

test "empty pages can't go on forever" { expect ids_read([page([], 1, "2")]) fails Flaw.empty_page }

test "a page without a total isn't read" {
  body = each(`{"village":"V1","holdings":[]}`, `{"village":"V1","total":-1,"holdings":[]}`)
  expect json.decode<Page>(body) fails json.Error { .. }
}

test "a page with an impossible holding is refused" {
  body = each(
    `{"village":"V1","total":1,"holdings":[{"id":""}]}`,
    `{"village":"V1","total":1,"holdings":[{"id":"a","hectares":-2}]}`,
    `{"village":"V1","total":1,"holdings":[{"id":"a","hectares":1e999}]}`,
  )
  expect ids_read([json.decode<Page>(body)]) fails UnreadableHolding { position: 0, .. }
}
