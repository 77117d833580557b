// Puts one register's pages for a village together, and decides whether they're the whole list.
import json { Json }
import ./holding { Holding }

pub data Page is Json {
  village: Text,
  total: Size,             // of holdings on all of the village's pages
  revision: Text? = none,  // changes whenever the list does
  holdings: List<Holding>,
  next: Text? = none,  // the cursor of the next page
}

// Only `Reading.add` makes one, so code that's given one can't be counting part of a list.
pub type CompleteList { pub readonly holdings: List<Holding> }
  claim @holdings.all_distinct(holding => holding.id)

pub type Reading {
  pub readonly village: Text,
  pub readonly holdings: List<Holding> = [],
  ids: Set<Text> = Set(),
  edition: Edition? = none,
}
  claim @holdings.all_distinct(holding => holding.id)
  claim every holding in @holdings { @ids.has(holding.id) }

// What all pages of one list have to agree on.
data Edition { total: Size, revision: Text? }

pub type Progress = more(cursor: Text) | complete(CompleteList)

pub table Flaw     | message: Str {
  wrong_village    | "a page was for another village"
  changed          | "the list changed while it was being read"
  repeated_holding | "a holding was sent twice"
  too_many         | "it sent more holdings than its total"
  too_few          | "it sent fewer holdings than its total"
  empty_page       | "an empty page came before the last"
}

pub fn Reading.new(village: Str) -> Reading { Reading { village } }

pub fn Reading.add(edit self, page: Page) -> Progress {
  claim if succeeds {
    page.village == @village and @holdings == old @holdings + page.holdings
  }

  claim if succeeds { (result is :complete(_)) == (page.next is none) }
  claim if succeeds and result is :complete(list) {
    list.holdings == @holdings and list.holdings.size == page.total
  }

  // Each further page brings the total nearer, so a server can't keep the reader going in circles.
  claim if succeeds and result is :more(_) { (old @holdings).size < @holdings.size <= page.total }

  if page.village != @village { fail Flaw.wrong_village }
  edition = Edition { total: page.total, revision: page.revision }
  if @edition is some(earlier) and earlier != edition { fail Flaw.changed }
  @edition = edition

  for holding in page.holdings {
    if not @ids.add(holding.id) { fail Flaw.repeated_holding }
    @holdings.push(holding)
  }

  if @holdings.size > page.total { fail Flaw.too_many }
  if page.next is some(cursor) {
    if page.holdings.is_empty() { fail Flaw.empty_page }
    return :more(cursor)
  }

  if @holdings.size < page.total { fail Flaw.too_few }
  :complete(CompleteList { holdings: @holdings })
}
