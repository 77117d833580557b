# Notes

## Open questions about the spec
- **What do the registers' servers speak?** The spec doesn't say, so README.md sets out a small paged
  JSON API, the same for both. A real register may need its own reader in src/register.stet.
- **Districts or villages?** The spec's first line samples districts, and the rest samples villages.
  They're taken to be one thing. The list of villages is a file of the census unit's, since a village
  could be missing from either register.
- **How little overlap is too little?** Here it's fewer than 7 links in a region, or links for less
  than a tenth of the shorter list.
- **Were the farms of a half-read village "actually seen"?** The village may not count, yet an
  estimate below what it showed would be plainly wrong. So it adds to no figure, and such an estimate
  is replaced by a warning.
- **Is "on a list" an estimate that has to cover the farms seen?** Here only "all farms" is. With a
  village left out, a report can say 36 on a list and 40 in all, though 38 were seen. Withholding
  that too would cost a fully drawn region its estimate about half the times that a village fails.
- **Should a list of several pages need a `revision`?** It doesn't, so if one holding is removed and
  another added between two pages, a holding can be skipped and the village still counts.
- **Is a second good partner a doubt?** If two holdings both score enough to be linked with a third,
  the loser counts as a farm of its own and isn't listed, though it may be one farm entered twice.

## Rules that must always hold
1. The same villages and the same seed always give the same sample.
2. A village counts only when both its lists were read completely. A list with an unreadable holding
   never counts as complete.
3. Each holding is linked at most once.
4. No region's "All farms" is below its distinct farms seen, including those beside an unreadable
   holding.
5. Too little overlap produces a warning in place of an estimate.
6. No estimate is shown without the assumption that the lists are independent.

## Other rules
- A frame with a blank cell, a repeated village code or no villages is refused. So is one with a
  repeated header: a row whose two cells, once trimmed, are exactly `region` and `village`, either
  way round. Other columns are ignored, and regions are told apart by their exact spelling.
- Spaces and Unicode's format characters (category Cf, such as a zero-width space) are trimmed from
  both ends of each region and village, and kept elsewhere.
- Two addresses are the same if they differ only by slashes at the end of the path or the query, the
  case of the scheme or the host, or a default port that's written out. Two names for one server
  aren't noticed.
- A village that can't be read isn't replaced by another, so the sample depends on the seed alone.
- A call has 30 s, and is tried up to four times. A page may have 16 MiB. Redirects aren't followed.
- A 404 makes a list incomplete. A village with no farms has to be sent with a total of 0, and it
  counts.
- An unreadable holding ends the reading at its page, and the village's warning names the first one.
  It isn't a farm seen, but the readable holdings before and after it on that page are.
- The farms seen in a village that doesn't count are those of both lists, as far as they were read,
  linked in the usual way. That includes a page that made a list incomplete, unless it was another
  village's, or was unreadable as a whole. A page that isn't JSON in UTF-8 is, even if the fault is
  inside one holding, as with a bare NaN. Such a village's doubtful links aren't listed.
- Holdings are only linked within a village. Two entries of one register are always two farms.
- Names and parcels are compared without case, accents or punctuation, and parcels without leading
  zeros. Two numbers stay apart, so 12a is 12/a, but 1/23 isn't 12/3, and 12² isn't 122.
- Format characters are ignored anywhere in a name or a parcel, and don't part two words or numbers.
  A doubt still shows the name and parcels as they were sent.
- Names may differ in word order and in which words are closed up, and by initials and typos at some
  cost. A word that's in both names isn't matched between one letter and several, even as a typo, so
  "I. Li" and "P. Li" have only Li in common.
- A parcel that one list gives to several holdings is ignored in that list, and in any holding of the
  other list while it's compared with one of those. A size of 0 is unknown.
- Unknown parcels score 20, an unknown size 5 and an unknown name 0. Ties go to the lowest ids.
- If a region has no estimate, there's no total, only a sum that's labeled as of the other regions.
- The standard error is "unknown" if one village stands for several, and then so is the total's.
- A doubt that would change no total is counted, but isn't listed.
