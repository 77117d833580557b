// Reads a village's holdings from a register's server. README.md describes the API.
import error
import settings
import web
import ./listing { CompleteList, Page, Reading }

pub type Register { api: web.Client }

pub type Fetched = complete(CompleteList) | incomplete(reason: Text, ids_received: Set<Text>)

pub fn land() -> Register {
  url = settings.url("LAND_URL") else fail error.other("LAND_URL isn't set")
  at(url, if settings.has("LAND_TOKEN") { web.bearer_from_env("LAND_TOKEN", url) } else { none })
}

pub fn subsidy() -> Register {
  url = settings.url("SUBSIDY_URL") else fail error.other("SUBSIDY_URL isn't set")
  has_token = settings.has("SUBSIDY_TOKEN")
  at(url, if has_token { web.bearer_from_env("SUBSIDY_TOKEN", url) } else { none })
}

// Reading changes nothing, so even a 500 is safe to try again.
fn at(url: Url, auth: web.Auth?) -> Register {
  retry = web.Retry { max_attempts: 4, first_delay: 500ms, statuses: [429, 500, 502, 503, 504] }
  Register { api: web.Client { site: web.site(url), auth, timeout: 30s, retry } }
}

// A 404 is a failure like any other. Taking it for an empty list would leave all of the other
// register's holdings unlinked, and inflate the estimate.
pub fn Register.fetch(self, village: Str) -> Fetched {
  var reading = Reading(village)
  list = @read_pages(edit reading) catch failure {
    reason = match failure {
      listing.Flaw(flaw) => Text(flaw.message)
      error.Error(e) => e.operator_message()
    }

    return :incomplete(reason, reading.ids)
  }

  :complete(list)
}

fn Register.read_pages(self, edit reading: Reading) -> CompleteList {
  var page = @api.get_json<Page>("/holdings?village={reading.village}")
  loop {
    match reading.add(page) {
      :complete(list) => return list
      :more(cursor) => {
        page = @api.get_json<Page>("/holdings?village={reading.village}&cursor={cursor}")
      }
    }
  }
}
