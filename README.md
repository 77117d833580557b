# Farms on Neither List
`farms` helps a census unit estimate how many farms are missing from both its land register and its
subsidy register. It draws a sample of villages in each region, fetches both lists of each, and links
the holdings that they share. The smaller the overlap, the more farms both have probably missed. That
assumes that the lists are independent: being on one makes a farm no more or less likely to be on the
other.

## Making an estimate
This example uses two made-up registers, which stop by themselves after five minutes.

    stet build -o tmp/farms
    python3 demo/registers.py 8930 & sleep 1
    export LAND_URL=http://127.0.0.1:8930/land SUBSIDY_URL=http://127.0.0.1:8930/subsidy
    tmp/farms estimate demo/frame.csv --seed 2027

The report gives these totals, with any warnings, the most important doubtful links and the assumptions.

    ESTIMATED FARMS
    Region     On a list  On neither  All farms  Standard error
    Coast          1,842         175      2,017             119
    Highlands      1,509         171      1,680              86
    Plains         1,918         219      2,137             114
    Total          5,269         565      5,834             186

The frame is a CSV file of **all** villages, with the columns `region` and `village` (its code).
`LAND_TOKEN` and `SUBSIDY_TOKEN` may hold bearer tokens, which are only sent over https or to this
machine. One address for both registers is refused.

- `--per-region N` draws N villages in each region, and `--doubts N` lists N doubtful links. Both are
  10 by default. The command `sample` only prints the draw.
- `--round N` rounds the estimates of farms to multiples of N, from 1 to 1,000,000. It never shows fewer
  farms than were seen, so with `--round 100`, 140 farms of which 126 were seen read 200.

The exit code is 0 without warnings, 1 with warnings, 2 for bad input or settings, and 3 if output was
lost.

## The method
1. In each region, the villages with the lowest SHA-256 of `SEED:CODE` are drawn. A village counts only
   if both its lists are read completely.
2. Two holdings of a village score up to 55 points for parcels, 30 for the name and 15 for the size, and
   the best pairs are taken first. A score of 55 makes a link, which is weak below 80, and 40 to 54 is a
   near miss. Without parcels, namesakes get linked and the estimate runs low.
3. A region's counted villages are pooled. The farms on neither list are
   `land only × subsidy only / (on both + 1)`, which is Chapman's estimator, and all figures are scaled
   by `villages / counted villages`. With fewer than 7 links, or links for less than a tenth of the
   shorter list, there's a warning in place of an estimate.
4. Weak links and near misses are the doubts. They're ranked by how far the region's total would move
   if that one pair were decided the other way.

Time grows with the square of a village's size, and depends on its names. With parcels, 5,000 farms
take 1 to 2 s. With none in one register, they took 3.6 s, or 15 s with names of four words.

## What can mislead it
None of these gets a warning:
- A village is wrongly empty in both registers.
- Both addresses are one server, under two names.
- One register numbers its parcels another way in some villages.
- One register lists farms twice.
- Holdings have a placeholder name, and no parcels.
- Parcels are Roman numerals, or `n/a`.
- The printed sample is used as a frame.

With only 2 villages a region, the standard error promises too much.

## Settling doubtful links
    tmp/farms review demo/frame.csv --seed 2027 > tmp/sheet.csv
    # Clerks write "same" or "different" in the column "decision".
    tmp/farms estimate demo/frame.csv --seed 2027 --decisions tmp/sheet.csv
    tmp/farms review demo/frame.csv --seed 2027 --decisions tmp/sheet.csv > tmp/next.csv

The sheet has a row for each doubt and each earlier decision. A `common parcel` row is for two unlinked
holdings that share a parcel, as an owner and a tenant may. `same` links a pair whatever its score, and
`different` frees both holdings for other partners. So review again, into a new file, until no decision
is blank.

Repeat `--decisions` for several clerks' files. Each needs the columns `village`, `land_id`,
`subsidy_id` and `decision`. Decisions that contradict each other are refused, and one that can't be
applied gets a warning.

Clerks should know these things:
- **Import the columns as text,** or a spreadsheet may run an id as a formula or turn `007` into `7`.
  Names and parcels that could run are marked with `'`, but a formula after "; " in a list of parcels
  gets no mark.
- A new sheet drops their own columns, such as notes.
- A lone `"` as a note can hide a row, and its decision.

## The registers' API
Both answer `GET URL/holdings?village=CODE`, with `&cursor=NEXT` added for each later page:

    {"village": "C01", "total": 84, "revision": "7", "next": "50",
     "holdings": [{"id": "L1", "holder": "Ana Horvat", "hectares": 2.5, "parcels": ["12/1"]}]}

`next` is null or missing on the last page, which is the only one that may be empty. `revision`,
`holder`, `hectares` and `parcels` are optional. A list is complete if all its pages name the village
and agree on `total` and `revision`, every holding can be read, no id repeats, and the holdings add
up to `total`. Without `revision`, a change between two pages can skip a holding unnoticed.

## What's proved, and what's tested
`stet prove` proves these, for every input on which the code returns:
- **The sample.** The same villages and seed give the same sample, in any order. It has the right size
  and no village twice, and every village in it is surveyed.
- **Complete lists.** A page is accepted just if it meets the API's rules, and a village counts just if
  both its lists are complete.
- **Links.** Each holding is linked at most once. Two undecided holdings that score 40 or more are
  paired, unless one has a partner that scores as much or is decided `same`.
- **Decisions.** No decision that's read from a file is lost, and accepted files hold no contradiction.
  Linking follows each decision that it's given, or else there's a warning. A region's rows on the
  sheet repeat all of its decisions.
- **Estimates.** Before rounding, a region's total is Chapman's, scaled up, to within a farm. Too little
  overlap gives no estimate. Enough gives one, if every village counts.
- **Farms seen.** However it's rounded, "All farms" is never below the distinct farms in a region's
  counted villages. That it also covers those in the other villages is checked on every run.
- **Rounding.** Each rounded figure is a multiple of N, and the exit code doesn't depend on N.
- **Doubts.** They're ranked by their stated effect, and none that has one is left out of the ranking.
- **The report.** It warns of each region without an estimate and each village that doesn't count, and
  ends with the assumptions. `estimate` prints it whole, and exits with 0 only if there's no warning.

The proofs begin at the decoded pages, and end at the figures and the sheet's rows. They believe a
register's total, and take as given which holdings can be read and how well two of them agree.
"Distinct farms" takes the links to be right.

The rest is only tested, by `stet test --scripts`:
- The tests cover reading the options and the files' rows, the fairness of the draw, and the calls,
  against failing servers.
- They cover comparing names, sizes and parcels, ties, and that linking is given each village's
  decisions and looks them up rightly. The scores' weights have only met made-up registers.
- They check the split between "On a list" and "On neither", and the standard error, against simulated
  regions, and each doubt's effect against a new survey.
- They cover what the report and the sheet print, including which figure each cell rounds and which
  undecided pairs are listed, and that an untouched sheet gives the same figures. No real spreadsheet
  was tried.

NOTES.md has the finer rules.
