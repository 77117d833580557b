// Puts one register's pages for a village together, and decides whether they're the whole list.
import json { Json, RawJson }
import ./holding { Holding }

pub data Page {
  village: Text,
  total: Size,             // of holdings on all of the village's pages
  revision: Text? = none,  // changes whenever the list does
  entries: List<RawJson>,  // Each is read by itself, so that a bad one can't hide the others.
  next: Text? = none,      // the cursor of the next page
}

pub Page is Json { entries as "holdings" }

// The entries that can be read.
pub fn Page.holdings(self) -> List<Holding> {
  claim (result.size == @entries.size) == @is_readable()

  @entries.filter_map(entry => holding_in(entry))
}

fn holding_in(entry: RawJson) -> Holding? {
  entry.decode<Holding>() catch _ { none }
}

pub spec fn Page.is_readable(self) -> Bool { @entries.all(entry => holding_in(entry) is not none) }

pub data UnreadableHolding { position: Size, cause: json.Error }

pub fn UnreadableHolding.message(self) -> Text {
  field = if @cause.path.is_empty() { "" } else { ".{@cause.path}" }
  "holdings[{@position}]{field}: the response isn't the expected JSON: {@cause.reason}"
}

// Fails with the first entry that can't be read.
fn Page.check_entries(self) {
  claim succeeds == @is_readable()

  for position, entry in @entries {
    _ = entry.decode<Holding>() catch cause { fail UnreadableHolding { position, cause } }
  }
}

pub spec fn Page.lists(self, village: Str, id: Str) -> Bool {
  @village == village and has_id(@holdings(), id)
}

// Only `Reading.add` makes one, so code that's given one can't be counting part of a list.
pub type CompleteList { pub readonly holdings: List<Holding> }
  claim @holdings.all_distinct(holding => holding.id)

pub type Reading {
  pub readonly village: Text,
  pub readonly holdings: List<Holding> = [],
  pub readonly ids: Set<Text> = Set(),
  pub readonly edition: Edition? = none,  // of the first page
}
  claim @holdings.all_distinct(holding => holding.id)
  claim every holding in @holdings { @ids.has(holding.id) }
  claim every id in @ids {
    any holding in @holdings { holding.id == id }
  }

// What all pages of one list have to agree on.
pub data Edition { total: Size, revision: Text? }

pub type Progress = more(cursor: Text) | complete(CompleteList)

pub table Flaw     | message: Str {
  wrong_village    | "a page was for another village"
  changed          | "the list changed while it was being read"
  repeated_holding | "a holding was sent twice"
  too_many         | "it sent more holdings than its total"
  too_few          | "it sent fewer holdings than its total"
  empty_page       | "an empty page came before the last"
}

// What README.md asks of a page, after those that were read. A missing revision only agrees with
// another missing one.
spec fn fits(so_far: Reading, page: Page) -> Bool {
  count = so_far.holdings.size + page.entries.size
  page.village == so_far.village
    and page.is_readable()
    and (if so_far.edition is some(first) {
      page.total == first.total and page.revision == first.revision
    } else {
      true
    })
    and are_new(page.holdings(), so_far.ids)
    and (if page.next is none {
      count == page.total
    } else {
      so_far.holdings.size < count <= page.total
    })
}

spec fn are_new(sent: [Holding], known: Set<Text>) -> Bool {
  sent.all_distinct(holding => holding.id) and sent.all(holding => not known.has(holding.id))
}

pub spec fn has_id(holdings: [Holding], id: Str) -> Bool {
  holdings.any(holding => holding.id == id)
}

pub fn Reading.new(village: Str) -> Reading { Reading { village } }

pub fn Reading.add(edit self, page: Page) -> Progress {
  // Every page that fits is accepted, and no other.
  claim succeeds == fits(old self, page)
  claim if succeeds { @holdings == old @holdings + page.holdings() }

  // The first page's total and revision are kept, for all later pages to be compared with.
  claim if succeeds {
    @edition is some(kept) and kept.total == page.total and kept.revision == page.revision
  }

  claim if old @edition is not none { @edition == old @edition }
  claim @village == old @village

  claim if succeeds { (result is :complete(_)) == (page.next is none) }
  claim if succeeds and result is :complete(list) {
    list.holdings == @holdings and list.holdings.size == page.total
  }

  // Each further page brings the total nearer, so a server can't keep the reader going in circles.
  claim if succeeds and result is :more(_) { (old @holdings).size < @holdings.size <= page.total }

  // Whatever else is wrong with a page of this village, its farms have now been seen.
  claim every id: Text {
    @ids.has(id) == ((old @ids).has(id) or page.lists(@village, id))
  }

  readable = page.holdings()
  are_all_new = page.village == @village and @keep_new(readable)
  if readable.size < page.entries.size { page.check_entries() }
  if page.village != @village { fail Flaw.wrong_village }

  // From here on, every entry is a holding.
  prove page.is_readable() and readable.size == page.entries.size

  edition = Edition { total: page.total, revision: page.revision }
  if @edition is some(earlier) and earlier != edition { fail Flaw.changed }
  @edition = edition

  if not are_all_new { fail Flaw.repeated_holding }
  if @holdings.size > page.total { fail Flaw.too_many }
  if page.next is some(cursor) {
    if page.entries.is_empty() { fail Flaw.empty_page }
    return :more(cursor)
  }

  if @holdings.size < page.total { fail Flaw.too_few }
  :complete(CompleteList { holdings: @holdings })
}

// Keeps each holding whose id hasn't come before, and returns whether that was all of them.
fn Reading.keep_new(edit self, sent: [Holding]) -> Bool {
  claim result == are_new(sent, old @ids)
  claim if result { @holdings == old @holdings + sent }
  claim every id: Text { @ids.has(id) == ((old @ids).has(id) or has_id(sent, id)) }

  var are_all_new = true
  for at, holding in sent {
    invariant are_all_new == are_new(sent[..at], old @ids)
    invariant if are_all_new { @holdings == old @holdings + sent[..at] }

    if @ids.add(holding.id) { @holdings.push(holding) } else { are_all_new = false }
  }

  are_all_new
}
