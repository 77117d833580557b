# Farms on Neither List
`farms` estimates how many farms are missing from both a land register and a subsidy register. It
draws a repeatable sample of villages in each region, fetches both lists of each, and links the
holdings that they share. The smaller the overlap, the more farms both have probably missed. It
reports the totals, what they assume, and the doubtful links that would most change them.

## Running it
This tries it on two made-up registers, which stop by themselves after five minutes.

    stet build -o tmp/farms
    python3 demo/registers.py 8930 & sleep 1
    export LAND_URL=http://127.0.0.1:8930/land SUBSIDY_URL=http://127.0.0.1:8930/subsidy
    tmp/farms sample demo/frame.csv --seed 2027
    tmp/farms estimate demo/frame.csv --seed 2027 --per-region 10 --doubts 5

`sample` only prints the draw. `estimate` prints a report, which includes:

    ESTIMATED FARMS
    Region     On a list  On neither  All farms  Standard error
    Coast          1,842         175      2,017             119
    Highlands      1,509         171      1,680              86
    Plains         1,918         219      2,137             114
    Total          5,269         565      5,834             186

The frame is a CSV file of **all** villages, with the columns `region` and `village` (its code).
`--per-region` and `--doubts` are 10 by default. If a register needs a bearer token, put it in
`LAND_TOKEN` or `SUBSIDY_TOKEN`. A token is only sent over https, or to this machine.

It exits with 0 for a report without warnings, 1 for one with warnings, 2 for a bad command line,
setting or frame, and 3 if output was lost.

## The registers' API
Both answer `GET URL/holdings?village=CODE`, with `&cursor=NEXT` added for each later page:

    {"village": "C01", "total": 84, "revision": "7", "next": "50",
     "holdings": [{"id": "L1", "holder": "Ana Horvat", "hectares": 2.5, "parcels": ["12/1"]}]}

`next` is null or missing on the last page, which is the only one that may be empty. `revision`,
`holder`, `hectares` and `parcels` are optional. A list is complete if all its pages name the village
and agree on `total` and `revision`, no id repeats, and the holdings add up to `total`. Without
`revision`, a change between two pages can go unnoticed if it keeps the total.

## The method
- **Sample.** In each region, the villages with the lowest SHA-256 of `SEED:CODE` are drawn.
- **Links.** Two holdings of a village score up to 55 points for parcels, 30 for the name and 15 for
  the size. The best pairs are taken first. A score of 55 makes a link, which is weak below 80, and
  40 to 54 is a near miss. Without parcels, namesakes get linked and the estimate runs low, so such
  links are always weak.
- **Estimate.** A region's counted villages are pooled. The farms on neither list are
  `land only × subsidy only / (on both + 1)`, which is Chapman's estimator, and all is scaled by
  `villages / counted villages`. That takes at least 7 links, and links for a tenth of the shorter
  list. The standard error is that of all farms, by a jackknife over villages and Seber's variance.
- **Doubts.** Weak links and near misses are ranked by how far the total would move if that one pair
  were decided the other way. One that decides whether there's an estimate at all comes first.

Time grows with the square of a village's size: about 1 s for 5,000 farms, and 14 s for 20,000.

## What's proved, and what's tested
Proved, for every input:
- A region's sample has the size that was asked for, or the region's if that's less, and only holds
  its own villages.
- A list is only called complete at a last page, with no id twice and as many holdings as that page's
  total. A village counts when both its lists are complete, and only then.
- Each holding is linked at most once.
- No region's estimate is below the distinct farms in its counted villages.
- With too little overlap a region has no estimate. With enough, and no village left out, it has one.
- Every report ends with the assumptions.

Checked on every run: an estimate also covers the farms seen in villages that don't count, or else
it's replaced by a warning.

Only tested: that the draw is repeatable and fair; reading the frame; fetching, with failing and flaky
servers; noticing that a list changed; the scores, and that the best pairs win; the estimate's formula
and its standard error, against simulated regions of known size; the ranking of doubts; and that the
report prints and adds up the right figures. The scores' weights have only met made-up registers.
