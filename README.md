# Farms on Neither List
`farms` estimates how many farms are missing from both a land register and a subsidy register. It
draws a repeatable sample of villages in each region, fetches both lists of each, and links the
holdings that they share. The smaller the overlap, the more farms both have probably missed. It
reports the totals, what they assume, and the doubtful links that would most change them. Clerks can
settle those on a sheet, and the estimate then follows their answers.

## Running it
This tries it on two made-up registers, which stop by themselves after five minutes.

    stet build -o tmp/farms
    python3 demo/registers.py 8930 & sleep 1
    export LAND_URL=http://127.0.0.1:8930/land SUBSIDY_URL=http://127.0.0.1:8930/subsidy
    tmp/farms sample demo/frame.csv --seed 2027
    tmp/farms estimate demo/frame.csv --seed 2027 --per-region 10 --doubts 5

`sample` only prints the draw. `estimate` prints a report, which includes:

    ESTIMATED FARMS
    Region     On a list  On neither  All farms  Standard error
    Coast          1,842         175      2,017             119
    Highlands      1,509         171      1,680              86
    Plains         1,918         219      2,137             114
    Total          5,269         565      5,834             186

The frame is a CSV file of **all** villages, with the columns `region` and `village` (its code). It
has one header line, and a second one is refused.
`--per-region` and `--doubts` are 10 by default. If a register needs a bearer token, put it in
`LAND_TOKEN` or `SUBSIDY_TOKEN`. A token is only sent over https, or to this machine.
`estimate` and `review` refuse one address for both registers, whatever the tokens are.

It exits with 0 for a report without warnings, 1 for one with warnings, 2 for a bad command line,
setting, frame or file of decisions, and 3 if output was lost.

## Rounding for publication
    tmp/farms estimate demo/frame.csv --seed 2027 --round 100

`--round N` takes a whole number from 1 to 1,000,000, and the default of 1 rounds nothing. Above that,
"On a list", "On neither", "All farms" and the two figures for farms under DOUBTFUL LINKS go to the
nearest multiple of N, and a half goes up. The total above then reads 5,300, 600 and 5,800. Each is
rounded by itself, so they may not add up, and the report says so. Standard errors, counts, the
listed doubts, the warnings and the exit code stay as they are.

**Rounding never takes "All farms" below the farms seen.** Where the nearest multiple would, it goes up
to the next one. A figure under DOUBTFUL LINKS does the same for the farms that there would then be.
With `--round 100`, 140 farms of which 126 were seen read 200. So choose an N that's small beside the
smallest region.

## Settling doubtful links
    tmp/farms review demo/frame.csv --seed 2027 > tmp/sheet.csv
    # Clerks write "same" or "different" in the column "decision".
    tmp/farms estimate demo/frame.csv --seed 2027 --decisions tmp/sheet.csv
    tmp/farms review demo/frame.csv --seed 2027 --decisions tmp/sheet.csv > tmp/next.csv

`review` surveys as `estimate` does, and exits as it would, with the warnings on standard error. It
prints CSV in UTF-8, with a row for each of these pairs, their score, and both holdings' names, sizes
and parcels:

| Status | The pair |
|-|-|
| `weak link`, `near miss` | is a doubt in a village that counts, whatever its effect |
| `common parcel` | is any other undecided one in such a village, where neither holding is linked, and both have a parcel that neither list gives to another holding. That's often a tenant's claim |
| `decided` | is in a file of decisions, so the new sheet can replace those files |

When the sheet would have `common parcel` rows, the report's section DOUBTFUL LINKS ends with their
number in all regions. That isn't a warning:

    Unlinked pairs with a parcel in common: 20. The command review lists them.

An answer can free a holding for another doubtful pair, so review again until no row is blank. Print
to a new file, since the shell would empty the old one before it's read. A name or a parcel that
could run as a formula gets a `'`. Ids and village codes get none, so **import the sheet's columns as
text**, or a spreadsheet may run an id or turn `007` into `7`.

`--decisions` takes any CSV file with the columns `village`, `land_id`, `subsidy_id` and `decision`.
Ids are exact, and a row with a blank decision is skipped. Any pair of a village may be decided.
- `same` links the pair whatever its score, ahead of every scored pair.
- `different` keeps it apart, and leaves both holdings free for other partners.
- A decision whose village wasn't drawn, or whose holdings weren't both read, gets a warning and
  changes nothing. The report's section DECISIONS counts the others.
- A file is refused by name for a missing column, an empty id, another word as a decision, a village
  that isn't in the frame, a pair that's decided both ways, or a holding that's `same` with two
  partners.

For several clerks' files, repeat the option, as in `--decisions a.csv --decisions b.csv`. Each file has
its own header, and all their rows are treated as one file's. So a repeated decision counts once, and
decisions that clash across files are refused.

## The registers' API
Both answer `GET URL/holdings?village=CODE`, with `&cursor=NEXT` added for each later page:

    {"village": "C01", "total": 84, "revision": "7", "next": "50",
     "holdings": [{"id": "L1", "holder": "Ana Horvat", "hectares": 2.5, "parcels": ["12/1"]}]}

`next` is null or missing on the last page, which is the only one that may be empty. `revision`,
`holder`, `hectares` and `parcels` are optional. A list is complete if all its pages name the village
and agree on `total` and `revision`, every holding can be read, no id repeats, and the holdings add
up to `total`. Without `revision`, a change between two pages can go unnoticed if it keeps the total.

A register may answer a code that it doesn't know with a total of 0, which raises "On neither". So a
village that counts gets a warning if one list is empty and the other has 10 holdings or more. It
still counts, and no figure changes.

## The method
- **Sample.** In each region, the villages with the lowest SHA-256 of `SEED:CODE` are drawn.
- **Links.** Two holdings of a village score up to 55 points for parcels, 30 for the name and 15 for
  the size. The best pairs are taken first. A score of 55 makes a link, which is weak below 80, and
  40 to 54 is a near miss. Without parcels, namesakes get linked and the estimate runs low, so such
  links are always weak. A parcel's decimal digits may be in any script, and are shown as sent.
- **Initials.** An initial matches a longer word that begins with it, unless either is in both names.
  So "M. Marić" isn't linked to "M. Mlakar". That rule has a limit: it only sees words that are
  spelled the same, and can't tell a first name from a surname. "M. Marić" can still be a near miss
  for "Marko Mlakar", and "J. Jurić" for "P. Jurik". It also drops a true match: in "J. J. Novak"
  and "J. Josip Novak", the second J isn't matched to Josip.
- **Estimate.** A region's counted villages are pooled. The farms on neither list are
  `land only × subsidy only / (on both + 1)`, which is Chapman's estimator, and all is scaled by
  `villages / counted villages`. That takes at least 7 links, and links for a tenth of the shorter
  list. The standard error is that of all farms, by a jackknife over villages and Seber's variance.
- **Farms seen.** A village that doesn't count adds to no figure, not even the column "Farms seen",
  though its farms were seen. So the farms seen are a floor for "All farms", and not for its part
  "On a list": a report can say 36 on a list and 40 in all, where 38 were seen.
- **Doubts.** Weak links and near misses are ranked by how far their region's unrounded "All farms"
  would move if that one pair were decided the other way. One that decides whether there's an estimate
  at all comes first. The holdings of a wrong link may find other partners, so it can mean fewer farms,
  or no change, and then it isn't listed. "Farms if all are wrong" and "Farms if all are links" allow
  for no new partners: they only take away every weak link, or add every near miss.

Time grows with the square of a village's size: 1 to 2 s for 5,000 farms, and about 17 s for 20,000.
It takes about three times as long if a register has no parcels.

## What's proved, and what's tested
Proved, for every input on which the code returns:
- **The sample.** The same villages and seed give the same sample, in whatever order they're listed.
  It has the size that was asked for, or the region's if that's less, holds only the region's own
  villages, and has none twice. Every village that's drawn is surveyed.
- **Complete lists.** A page is accepted if it meets the API's rules above, and only then. A complete
  list has just the ids that were sent, none of its holdings was unreadable, and all its pages agree
  on the village, the total and the revision. A village counts when both its lists are complete, and
  only then.
- **Links.** Each holding is linked at most once, whatever is decided. Two undecided holdings that
  score 40 or more are paired, unless one of them has another partner that scores at least as much or
  is decided `same`. An undecided pair is a link from 55, and a doubt below 80. For such a pair,
  parcels that agree in full are enough for a link, parcels that don't agree at all rule one out, and
  a link with no parcels to compare is always weak.
- **Decisions.** Every file is read, and every decision that's read from one is kept under its
  village. Files that are accepted have, between them, only the frame's villages, no pair that's
  decided both ways, and no holding that's `same` with two partners. Linking follows the decisions
  that it's given: if both holdings were read, a `same` pair is linked, a `different` one isn't
  paired, and neither is a doubt. If a holding wasn't read, or the village wasn't drawn, the decision
  gets a warning.
- **The sheet.** A region's rows repeat each of its decisions, applied or not, and no other row has
  one. `review` prints only the sheet on standard output, and exits as `estimate` would.
- **Farms seen.** No region's "All farms" is below the distinct farms in its counted villages. A
  village that doesn't count is put down for the distinct farms on both its lists, as far as they
  were read, even on a page that made a list incomplete, or beside an unreadable holding.
- **Estimates.** Before it's rounded, a region's total is Chapman's, scaled up, to within a farm. With
  too little overlap a region has no estimate. With enough, and no village left out, it has one.
- **Rounding.** Every figure that's rounded is a multiple of N. Rounding never takes "All farms" below
  the farms seen, or a figure under DOUBTFUL LINKS below the farms that there would then be. The rule
  for rounding gives the nearest multiple that this allows, and a half goes up. Whatever N is, the
  report has every warning, and the exit code is the same.
- **Doubts.** They're ranked by their stated effect, largest first, and none that has one is left out
  of the ranking. A near miss's effect is what one link more would do.
- **The report.** It has a warning for each region without an estimate, each village that doesn't
  count, and each that counts with one list empty and 10 holdings or more on the other. It ends with
  the assumptions. `estimate` prints that report whole and nothing else on standard output, and then
  exits with 0 only if there was nothing to warn of.

Checked on every run: "All farms" also covers the farms put down for villages that don't count, or
else it's replaced by a warning.

Where the proofs stop:
- They begin at the pages that the HTTP client has decoded, and take as given which of a page's
  holdings can be read. Farms on a page that couldn't be decoded aren't seen, and a register that
  gives a false total is believed.
- "Distinct farms" takes the links to be right, and the claims about scores take as given how well
  two names, sizes or sets of parcels agree. A parcel that a list gives to several holdings is no
  evidence either way, so two holdings that have only such parcels are compared as if they had none.
- They end at the figures and the sheet's rows, and don't cover how those are laid out or what a
  warning's words say.

Only tested:
- **Input.** Reading the frame's rows and the command line's options, refusing a repeated header or one
  address for both registers, and exit codes 2 and 3.
- **The sample.** That the draw follows its recipe, and is fair.
- **The calls.** Their addresses, tokens, retries and limits, against failing and flaky servers, and
  which holdings are unreadable.
- **Links.** Comparing names, sizes and parcels, in every script of digits; the exact points; and ties.
  The scores' weights have only met made-up registers.
- **Decisions.** Reading a file's rows, that good files are accepted, that several give the output of
  one, that linking is given each village's decisions and looks them up rightly, and the numbers under
  DECISIONS.
- **The sheet.** That every region's rows are printed; which undecided pairs are on it; the rows' order
  and cells; the marks on formulas, though not in a real spreadsheet; the warnings of `review`; and
  that an untouched sheet, fed back, gives the same figures.
- **Estimates.** How a total is split between "On a list" and "On neither", and the standard error,
  against simulated regions of known size.
- **Doubts.** How many links a village gains or loses when a weak link is parted, and that each doubt's
  effect is what deciding it does, against new surveys with that decision.
- **Rounding.** That each cell follows the rule for rounding, from the right figure and with the N that
  was asked for; that the rest of the report is unchanged, including which regions show an estimate;
  and that without `--round` the report is as it was.
- **The report.** That it prints and adds up the right figures, that it counts the sheet's
  `common parcel` rows, and that it lists as many doubts as were asked for, each with the right
  village, holdings and size of effect.
