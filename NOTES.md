# Notes

## Open questions about the spec
- Is parcel `12/0/A` the same as `12/A`? The owner has said that it's `12/0A`, and that `0A` is `A`. So
  it's taken to be, and `A0B` to be `AB`. If one register numbers two holdings' parcels that way, they
  count as one shared parcel, which is no evidence for either.

## Rules that must always hold
1. The same villages and the same seed always give the same sample.
2. A village counts only when both its lists were read completely. A list with an unreadable holding
   never counts as complete.
3. Each holding is linked at most once, whatever is decided.
4. No region's "All farms" is below its distinct farms seen, including those beside an unreadable
   holding. `--round` never shows fewer farms than were seen: where the nearest multiple is below
   them, and only there, a figure for all farms goes up to the next one.
5. Too little overlap produces a warning in place of an estimate.
6. No estimate is shown without the assumption that the lists are independent.
7. Every decision in every file is followed, warned of or refused.
8. An untouched sheet, fed back, gives the figures of the survey that made it.
9. Every figure that's rounded is a multiple of `--round`.
10. Rounding never changes which regions have an estimate, the warnings or the exit code.
11. The script of a parcel's digits never changes a link.
12. A listed doubt's effect is just what deciding that pair the other way does.

## Other rules
- Both registers speak the paged JSON API that README.md sets out.
- `revision` is optional, even in a list of several pages. Without it, a change between two pages can
  skip a holding, and the village still counts.
- The spec's districts are its villages. They come from the census unit's own frame, since a village
  could be missing from either register.
- Too little overlap is fewer than 7 links in a region, or links for less than a tenth of the shorter
  list.
- A village that doesn't count adds to no figure. Its farms seen are part of the floor for
  "All farms", and an estimate below that floor is replaced by a warning. "On a list" has no such
  floor.
- If two holdings both score enough to be linked with a third, the loser counts as a farm of its own,
  and isn't listed as a doubt. It isn't on the sheet with that third holding either.
- A frame with a blank cell, a repeated village code or no villages is refused. So is one with a
  repeated header: a row whose two cells, once trimmed, are exactly `region` and `village`, either
  way round. Other columns are ignored, and regions are told apart by their exact spelling.
- Spaces and Unicode's format characters (category Cf, such as a zero-width space) are trimmed from
  both ends of each region and village, and kept elsewhere.
- Two addresses are the same if they differ only by slashes at the end of the path or the query, the
  case of the scheme or the host, or a default port that's written out. Two names for one server
  aren't noticed.
- A village that can't be read isn't replaced by another, so the sample depends on the seed alone.
- A call has 30 s, and is tried up to four times. A page may have 16 MiB. Redirects aren't followed.
- A 404 makes a list incomplete. A village with no farms has to be sent with a total of 0, and it
  counts.
- An unreadable holding ends the reading at its page, and the village's warning names the first one.
  It isn't a farm seen, but the readable holdings before and after it on that page are.
- The farms seen in a village that doesn't count are those of both lists, as far as they were read,
  linked in the usual way, decisions included. That includes a page that made a list incomplete,
  unless it was another village's, or was unreadable as a whole. Such a village's doubtful links
  aren't listed.
- A page that isn't JSON in UTF-8 is unreadable as a whole, even if the fault is inside one holding,
  as with a bare NaN.
- Holdings are only linked within a village. Two entries of one register are always two farms.
- Names and parcels are compared without case, accents or punctuation, and parcels without leading
  zeros. Spaces and punctuation only matter between two numbers, so 12a is 12/a, but 1/23 isn't 12/3,
  and 12² isn't 122.
- In a parcel, zeros before a letter don't count, with or without a gap. So 0A is A, 12/0A and 12/0/A
  are both 12A, and A0B is AB. Any other 0 counts, so 12/0 isn't 12.
- In a parcel, every Unicode decimal digit counts as its value, so ០១២/៣ is 12/3, and one number may mix
  scripts. In a name, the digits of most scripts are compared as letters are.
- Format characters are ignored anywhere in a name or a parcel, and don't part two words or numbers.
  A doubt still shows the name and parcels as they were sent.
- Names may differ in word order and in which words are closed up, and by initials and typos at some
  cost. A word that's in both names isn't matched between one letter and several, even as a typo, so
  "I. Li" and "P. Li" have only Li in common.
- A parcel that one list gives to several holdings is ignored in that list, and in any holding of the
  other list while it's compared with one of those. A size of 0 is unknown.
- Unknown parcels score 20, an unknown size 5 and an unknown name 0. Ties go to the lowest ids.
- If a region has no estimate, there's no total, only a sum that's labeled as of the other regions.
- When it's rounded, the last row's "All farms" covers the farms seen in the regions that it adds up.
  "Farms if all are wrong" and "Farms if all are links" each cover the distinct farms that there would
  then be. "On a list" and "On neither" always go to the nearest multiple, even if that's 0.
- With `--round` above 1, the heading and the line on rounding are there even if no region has an
  estimate. A figure that went up to cover the farms seen isn't marked.
- The standard error is "unknown" if one village stands for several, and then so is the total's.
- A doubt that would change no total is counted, and is on the sheet, but isn't listed.
- If a near miss's holding is `same` with one that wasn't read, the effect is that of a `same` in place
  of that decision, since the two together would be refused.
- The line on unlinked pairs with a parcel in common ends the section DOUBTFUL LINKS, so it comes before
  the list of doubts, which has its own heading. With no table, the heading doesn't give the scores.
- A decision that's applied in a village that doesn't count is in its region's numbers under
  DECISIONS. So is one that agrees with the score. A region with none has a row of zeros.
- A decision that wasn't applied reserves neither holding, but still counts when the files are
  checked for contradictions.
- Each file of decisions is checked by itself, in the order given, before they're checked together. A
  clash between two files names the village and the ids, and not the files.
- In the decisions, a row with a blank decision is skipped whatever its village and ids are. An id of
  spaces isn't empty. Column names are trimmed, and only those that are ignored may be repeated. A
  row with more or fewer cells than the header is refused.
- On the sheet, two holdings that are left over have one `common parcel` row, however many parcels
  they share. A holding can be in several rows, and a near miss doesn't keep it out of others.
- A `decided` row shows each holding that was read, and their score if both were, even below 40.
- The sheet shows names, sizes and parcels as they were sent, and a size of 0 as blank. A name, a
  region or a list of parcels that could run as a formula gets a `'` in front, or after a separator
  inside it.
- Ids and village codes are exact and unmarked on the sheet, though a spreadsheet could run or change
  one. A decision with a changed id is warned of, unless that's another holding's id.
