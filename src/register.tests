import web

const first_page = `{"village":"A&B 1","total":2,"holdings":[{"id":"a"}],"next":"x=1&y"}`
const last_page = `{"village":"A&B 1","total":2,"holdings":[{"id":"b","parcels":null}],"next":null}`

fn fetch_from(edit http: web.FakeHttp) -> Fetched {
  with Http = edit http { at("https://land.example/api", none).fetch("A&B 1") }
}

test "it follows the cursor, and tries a failed page again" {
  var http = web.FakeHttp {
    replies: [web.reply(200, first_page), web.reply(500), web.reply(200, last_page)],
  }

  expect fetch_from(edit http) is :complete(list) and list.holdings.size == 2
  expect http.sent[2].url == "https://land.example/api/holdings?village=A%26B%201&cursor=x%3D1%26y"
}

test "a list whose second page can't be read is incomplete" {
  second = each(web.reply(404), web.reply(401), web.reply(200, last_page[..40]), web.reply(204))
  var http = web.FakeHttp { replies: [web.reply(200, first_page), second] }
  expect fetch_from(edit http) is :incomplete(_, 1)
}

test "a 404 isn't an empty list" {
  var http = web.FakeHttp { replies: [web.reply(404)] }
  expect fetch_from(edit http) is :incomplete(reason, 0) and reason.contains("404")
}

test "a server that ignores the cursor is given up on" {
  var http = web.FakeHttp { replies: [web.reply(200, first_page), web.reply(200, first_page)] }
  expect fetch_from(edit http) is :incomplete("a holding was sent twice", 1)
}
