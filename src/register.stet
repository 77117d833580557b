// Reads a village's holdings from a register's server. README.md describes the API.
import error
import settings
import web
import ./holding { Holding }
import ./listing { CompleteList, Page, Reading }

pub type Register { api: web.Client }

pub type Fetched = complete(CompleteList) | incomplete(reason: Text, received: List<Holding>)

// All that the register sent, whether or not it's the whole list.
pub fn Fetched.holdings(self) -> [Holding] {
  match self {
    :complete(list) => list.holdings
    :incomplete(_, received) => received
  }
}

pub fn land_and_subsidy() -> (Register, Register) {
  land = settings.url("LAND_URL") else fail error.other("LAND_URL isn't set")
  subsidy = settings.url("SUBSIDY_URL") else fail error.other("SUBSIDY_URL isn't set")

  // A list overlaps with itself in full, so no farm would seem to be missing.
  if Address(land) == Address(subsidy) {
    fail error.other("LAND_URL and SUBSIDY_URL are the same address")
  }

  land_auth = if settings.has("LAND_TOKEN") {
    web.bearer_from_env("LAND_TOKEN", land)
  } else {
    none
  }

  has_token = settings.has("SUBSIDY_TOKEN")
  subsidy_auth = if has_token { web.bearer_from_env("SUBSIDY_TOKEN", subsidy) } else { none }
  (at(land, land_auth), at(subsidy, subsidy_auth))
}

// Where a URL leads, without a final slash, and however its host and port are written.
data Address { is_https: Bool, host: Text, port: Int, path: Text, query: Text }

fn Address.new(url: Url) -> Address {
  parts = Url.raw_parts(url) else panic("settings.url has parsed it")
  is_https = (parts.scheme else "").equals_no_case_ascii("https")
  Address {
    is_https,
    host: (parts.host else "").lower_ascii(),
    port: parts.port else if is_https { 443 } else { 80 },
    path: parts.path.trim_end_chars("/"),
    query: (parts.query else "").trim_end_chars("/"),
  }
}

// Reading changes nothing, so even a 500 is safe to try again.
fn at(url: Url, auth: web.Auth?) -> Register {
  retry = web.Retry { max_attempts: 4, first_delay: 500ms, statuses: [429, 500, 502, 503, 504] }
  Register { api: web.Client { site: web.site(url), auth, timeout: 30s, retry } }
}

// A 404 is a failure like any other. Taking it for an empty list would leave all of the other
// register's holdings unlinked, and inflate the estimate.
pub fn Register.fetch(self, village: Str) -> Fetched {
  // A complete list has just the holdings that were sent, and its pages all agree.
  claim if result is :complete(list) {
    every id: Text {
      listing.has_id(list.holdings, id) == was_received(village, id)
    }
  }

  claim if result is :complete(list) {
    any web.Client.get_json<Page>(_, _) returned first {
      pages_agree(village, list.holdings.size, first.revision)
    }
  }

  // A list with an unreadable holding never counts as complete.
  claim if result is :complete(_) {
    every web.Client.get_json<Page>(_, _) returned page { page.is_readable() }
  }

  // An incomplete one has each readable holding that was sent for this village once, and no other.
  claim if result is :incomplete(_, received) {
    received.all_distinct(holding => holding.id)
      and every id: Text { listing.has_id(received, id) == was_received(village, id) }
  }

  // A list is complete if no call failed and no page was refused, and only then.
  claim (result is :complete(_)) == (web.Client.get_json never failed and Reading.add never failed)

  var reading = Reading(village)
  list = @read_pages(edit reading) catch failure {
    reason = match failure {
      listing.Flaw(flaw) => Text(flaw.message)
      listing.UnreadableHolding(unreadable) => unreadable.message()
      error.Error(e) => e.operator_message()
    }

    return :incomplete(reason, reading.holdings)
  }

  :complete(list)
}

fn Register.read_pages(self, edit reading: Reading) -> CompleteList {
  proved require reading.ids.is_empty() and reading.edition is none
  spec village = (old reading).village
  claim every id: Text { reading.ids.has(id) == was_received(village, id) }
  claim if succeeds { result.holdings == reading.holdings }

  claim if succeeds {
    any web.Client.get_json<Page>(_, _) returned page {
      pages_agree(village, result.holdings.size, page.revision)
    }
  }

  var cursor: Text? = none
  loop {
    invariant reading.village == village
    invariant every id: Text { reading.ids.has(id) == was_received(village, id) }
    invariant every web.Client.get_json<Page>(_, _) returned page {
      page.village == village
        and reading.edition is some(first)
        and page.total == first.total
        and page.revision == first.revision
    }

    match reading.add(@get_page(reading.village, cursor)) {
      :complete(list) => return list
      :more(next) => cursor = next
    }
  }
}

fn Register.get_page(self, village: Str, cursor: Text?) -> Page {
  next = cursor else return @api.get_json<Page>("/holdings?village={village}")
  @api.get_json<Page>("/holdings?village={village}&cursor={next}")
}

spec fn was_received(village: Str, id: Str) -> Bool {
  any web.Client.get_json<Page>(_, _) returned page { page.lists(village, id) }
}

spec fn pages_agree(village: Str, total: Int, revision: Text?) -> Bool {
  every web.Client.get_json<Page>(_, _) returned page {
    page.village == village and page.total == total and page.revision == revision
  }
}
