import web

const first_page = `{"village":"A&B 1","total":2,"holdings":[{"id":"a"}],"next":"x=1&y"}`
const last_page = `{"village":"A&B 1","total":2,"holdings":[{"id":"b","parcels":null}],"next":null}`

fn fetch_from(edit http: web.FakeHttp) -> Fetched {
  with Http = edit http { at("https://land.example/api", none).fetch("A&B 1") }
}

fn ids(holdings: [Holding]) -> List<Text> { holdings.map(holding => Text(holding.id)) }

test "it follows the cursor, and tries a failed page again" {
  var http = web.FakeHttp {
    replies: [web.reply(200, first_page), web.reply(500), web.reply(200, last_page)],
  }

  expect fetch_from(edit http) is :complete(list) and list.holdings.size == 2
  expect http.sent[2].url == "https://land.example/api/holdings?village=A%26B%201&cursor=x%3D1%26y"
}

test "a list whose second page can't be read is incomplete" {
  second = each(web.reply(404), web.reply(401), web.reply(200, last_page[..40]), web.reply(204))
  var http = web.FakeHttp { replies: [web.reply(200, first_page), second] }
  expect fetch_from(edit http) is :incomplete(_, received) and ids(received) == ["a"]
}

test "a 404 isn't an empty list" {
  var http = web.FakeHttp { replies: [web.reply(404)] }
  expect fetch_from(edit http) is :incomplete(reason, received)
    and received.is_empty()
    and reason.contains("404")
}

test "a server that ignores the cursor is given up on" {
  var http = web.FakeHttp { replies: [web.reply(200, first_page), web.reply(200, first_page)] }
  expect fetch_from(edit http) is :incomplete("a holding was sent twice", received)
    and ids(received) == ["a"]
}

// Returns the ids that were seen in a list that goes wrong on this second page.
fn seen_with(second_page: Str) -> Text {
  var http = web.FakeHttp { replies: [web.reply(200, first_page), web.reply(200, second_page)] }
  :incomplete(_, received) = fetch_from(edit http) else panic("the second page has a flaw")
  ids(received).join("")
}

test "the farms after a repeated holding were seen too" {
  expect seen_with(`{"village":"A&B 1","total":2,"holdings":[{"id":"a"},{"id":"b"},{"id":"c"}]}`)
    == "abc"
}

test "the farms on a page of a changed list were seen too" {
  expect seen_with(`{"village":"A&B 1","total":3,"holdings":[{"id":"b"},{"id":"c"}]}`) == "abc"
}

test "another village's farms weren't seen in this one" {
  expect seen_with(`{"village":"Z","total":2,"holdings":[{"id":"b"}]}`) == "a"
}

const only_page = `{"village":"A&B 1","total":1,"holdings":[{"id":"a"}]}`

test "a call is tried four times, and no more" {
  (status, failures) = (each(429, 500, 502, 503, 504), each(3, 4))
  var http = web.FakeHttp {
    replies: List.filled(failures, web.reply(u16(status))) + [web.reply(200, only_page)],
  }

  expect (fetch_from(edit http) is :complete(_)) == (failures == 3)
  expect http.sent.size == 4
}

test "a page may have 16 MiB, and no more" {
  excess = each(0, 1)
  body = only_page + " ".repeat(16 * 1024 * 1024 + excess - only_page.size)
  var http = web.FakeHttp { replies: [web.reply(200, body)] }
  expect (fetch_from(edit http) is :complete(_)) == (excess == 0)
}

test "one unreadable holding makes the list incomplete" {
  body = `{"village":"A&B 1","total":1,"holdings":[{"id":"a"},{"holder":"Ana Petrova"}]}`
  var http = web.FakeHttp { replies: [web.reply(200, body)] }
  expect fetch_from(edit http) is :incomplete(_, received) and ids(received) == ["a"]
}

// A holding as a register might send it, with # for its id, and where a reader has to stop in it.
table Entry    | written: Str                       | fault: Str? {
  bare         | `{"id":"#"}`                       | none
  full         | `{"id":"#","hectares":2,"more":0}` | none
  negative     | `{"id":"#","hectares":-1}`         | ".hectares"
  too_large    | `{"id":"#","hectares":1e999}`      | ".hectares"
  mistyped     | `{"id":"#","parcels":["1",2]}`     | ".parcels[1]"
  no_id        | `{"holder":"#"}`                   | ".id"
  two_ids      | `{"id":"#","id":"#"}`              | ".id"
  not_a_record | `"#"`                              | ""
  null_entry   | `null`                             | ""
}

type Entries = List<Entry> where 1 <= it.size <= 4
type Pages = List<Entries> where 1 <= it.size <= 3

fn page_body(pages: [Entries], number: Int) -> Text {
  entries = pages[number]
  holdings = List.filled_by(entries.size, at => entries[at].written.replace("#", "{number}.{at}"))
  next = if number + 1 < pages.size { `"more"` } else { "null" }
  `{"village":"A&B 1","holdings":[`
    + holdings.join(",")
    + "],\"total\":{pages.sum(page => page.size)},\"next\":{next}\}"
}

test "reading ends at the first page with an unreadable holding, and all readable ones are seen" (
  pages: Pages,
) {
  var readable = List<Text>(), faults = List<Text>(), pages_read = 0
  for number, entries in pages {
    if not faults.is_empty() { break }
    pages_read += 1
    for at, entry in entries {
      match entry.fault {
        some(place) => faults.push("holdings[{at}]{place}: ")
        none => readable.push("{number}.{at}")
      }
    }
  }

  var http = web.FakeHttp {
    replies: List.filled_by(pages.size, number => web.reply(200, page_body(pages, number))),
  }

  fetched = fetch_from(edit http)
  expect ids(fetched.holdings()) == readable and http.sent.size == pages_read
  match faults.first() {
    some(fault) => expect fetched is :incomplete(reason, _) and reason.starts_with(fault)
    none => expect fetched is :complete(_)
  }
}

test "a page that's unreadable in any other way, or another village's, shows no farms" {
  holdings = each(`[{"id":"b"}]`, `[{"id":"b"},{"id":""}]`)
  page = each(
    `{"village":"Z","total":2,"holdings":#}`,
    `{"village":"A&B 1","holdings":#}`,
    `{"village":"A&B 1","holdings":#,"total":-1}`,
    `{"village":"A&B 1","total":2,"holdings":#,"next":3}`,
    `{"village":"A&B 1","total":2,"holdings":{"all":#}}`,
    `{"village":"A&B 1","total":2,"holdings":#`,
  )
  expect seen_with(page.replace("#", holdings)) == "a"
}
