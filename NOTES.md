# Notes

## Rules that must always hold
1. The same villages and the same seed always give the same sample.
2. A village counts only when both its lists were read completely. A list with an unreadable holding
   never counts as complete.
3. Each holding is linked at most once, whatever is decided.
4. No region's "All farms" is below its distinct farms seen, including those beside an unreadable
   holding, and however it's rounded.
5. Too little overlap produces a warning in place of an estimate.
6. No estimate is shown without the assumption that the lists are independent.
7. Every decision in every file is followed, warned of or refused.
8. An untouched sheet, fed back, gives the figures of the survey that made it.
9. Every figure that's rounded is a multiple of `--round`. Rounding never changes which regions have
   an estimate, the warnings or the exit code.
10. The script of a parcel's digits never changes a link.
11. A listed doubt's effect is just what deciding that pair the other way does.

## Other rules
### The frame and the sample
- The spec's districts are the frame's villages. They come from the census unit, since a village
  could be missing from either register.
- A frame is refused if it has no villages, a repeated village code, a blank region or village, or two
  columns of the same name, even if they aren't used. Other columns are otherwise ignored, unnamed ones
  too, and a row whose cells are all empty is skipped.
- A second header is only refused if its two cells, once trimmed, are exactly `region` and `village`,
  either way round. So `Region,Village` is read as a village.
- Spaces and Unicode's format characters (category Cf, such as a zero-width space) are trimmed from
  both ends of each region and village. Regions are then told apart by their exact spelling.
- A village that can't be read isn't replaced by another, so the sample depends on the seed alone.

### The registers
- Two addresses are the same if they differ only by slashes at the end of the path or the query, the
  case of the scheme or the host, or a default port that's written out.
- A call has 30 s, and is tried up to four times. A page may have 16 MiB. Redirects aren't followed.
- A 404 makes a list incomplete. A village with no farms has to be sent with a total of 0, and it
  counts. Since a register may answer an unknown code that way, a village that counts is warned of if
  one list is empty and the other has 10 holdings or more. No figure changes.
- An unreadable holding ends the reading at its page, and the village's warning names the first one.
  A page that isn't JSON in UTF-8 is unreadable as a whole, even if the fault is inside one holding,
  as with a bare NaN.

### Links
- Holdings are only linked within a village. Two entries of one register are always two farms.
- Names and parcels are compared without case, accents or punctuation. Format characters are ignored
  anywhere in them, and don't part two words or numbers. They're always shown as they were sent.
- A parcel is its letters and numbers, in order:
  - Spaces and punctuation only matter between two numbers. So 12a is 12/a, but 1/23 isn't 12/3, and
    12² isn't 122.
  - Leading zeros don't count, and nor do zeros before a letter, with or without a gap. So 12/0A and
    12/0/A are both 12/A, and A0B is AB. Any other 0 counts, so 12/0 isn't 12.
  - Every Unicode decimal digit counts as its value, so ០១២/៣ is 12/3, and one number may mix scripts.
- A parcel that one list gives to several holdings is ignored in that list, and in any holding of the
  other list while it's compared with one of those.
- Names may differ in word order and in which words are closed up, and by initials and typos at some
  cost. In a name, the digits of most scripts are compared as letters are.
- An initial matches a longer word that begins with it. But a word that's spelled the same in both
  names isn't matched between one letter and several, even as a typo. So "I. Li" and "P. Li" have only
  Li in common, and in "J. J. Novak" and "J. Josip Novak", no J is matched to Josip. First names aren't
  told from surnames, so "M. Marić" can still be a near miss for "Marko Mlakar".
- A size of 0 is unknown. Unknown parcels score 20, an unknown size 5 and an unknown name 0. So a link
  without parcels is always weak. Ties go to the lowest ids.
- If two holdings both score enough to be linked with a third, the loser counts as a farm of its own.
  That pair is neither a doubt nor on the sheet.

### The report
- The farms seen in a village that doesn't count are the readable holdings of both lists, as far as
  they were read, linked in the usual way, decisions included. That includes a page that made a list
  incomplete, unless it was another village's, or was unreadable as a whole. They add to no figure,
  not even the column "Farms seen", but an "All farms" that doesn't cover them is replaced by a
  warning. "On a list" has no such floor. The village's doubtful links aren't listed.
- If a region has no estimate, there's no total, only a sum that's labeled as of the other regions.
- The standard error is that of all farms, by a jackknife over villages and Seber's variance. It's
  "unknown" if one village stands for several, and then so is the total's.
- `--round` applies to "On a list", "On neither", "All farms" and the two figures for farms under
  DOUBTFUL LINKS. Each goes by itself to the nearest multiple, even 0, and a half goes up. A figure for
  all farms goes up to the next multiple, unmarked, just where the nearest is below the farms seen. For
  the last row, those are the farms seen in the regions that it adds up, and under DOUBTFUL LINKS, the
  distinct farms that there would then be. With `--round` above 1, the report says that it's rounded
  even if no region has an estimate.
- A doubt's effect is on the unrounded total, and allows for its holdings finding other partners. One
  that decides whether there's an estimate at all comes first. One that would change no total is
  counted, and is on the sheet, but isn't listed. "Farms if all are wrong" and "Farms if all are links"
  allow for no new partners.
- If a near miss's holding is `same` with one that wasn't read, the effect is that of a `same` in place
  of that decision, since the two together would be refused.
- If the sheet would have `common parcel` rows, the section DOUBTFUL LINKS ends with their number in all
  regions, before the list of doubts. That isn't a warning. With no table, the section's heading doesn't
  give the scores.

### Decisions and the sheet
- Any pair of a village may be decided, and a repeated decision counts once. Ids are exact, so an id of
  spaces isn't empty. A row with a blank decision is skipped whatever its village and ids are. Column
  names are trimmed, and only those that are ignored may be repeated.
- A file is refused by name for a missing column, a row with more or fewer cells than the header, an
  empty id, another word as a decision, a village that isn't in the frame, a pair that's decided both
  ways, or a holding that's `same` with two partners.
- Each file is checked by itself, in the order given, before they're checked together. A clash between
  two files names the village and the ids, and not the files.
- A decision isn't applied if its village wasn't drawn, or its holdings weren't both read. It then
  reserves neither holding, but still counts when the files are checked for contradictions.
- A decision that's applied in a village that doesn't count is in its region's numbers under
  DECISIONS. So is one that agrees with the score. A region with none has a row of zeros.
- `review` prints only the sheet on standard output, as CSV in UTF-8. Its warnings go to standard error,
  and it exits as `estimate` would.
- Only a village that counts has undecided rows. A `common parcel` row is for a pair that isn't a doubt,
  where neither holding is linked, and both have a parcel that neither list gives to another holding.
  They have one row, however many parcels they share. A holding can be in several rows, and a near miss
  doesn't keep it out of others.
- A `decided` row shows each holding that was read, and their score if both were, even below 40.
- The sheet shows a size as it was sent, or blank if it's 0. A name, a region or a list of parcels that
  could run as a formula gets a `'` in front, or straight after a separator inside it.
- Ids and village codes are exact and unmarked on the sheet. A decision whose id a spreadsheet has
  changed is warned of, unless that's another holding's id.
