# Notes

## Open questions about the spec
- **What do the registers' servers speak?** The spec doesn't say, so README.md sets out a small paged
  JSON API, the same for both. A real register may need its own reader in src/register.stet.
- **Districts or villages?** The spec's first line samples districts, and the rest samples villages.
  They're taken to be one thing. The list of villages is a file of the census unit's, since a village
  could be missing from either register.
- **How little overlap is too little?** Here it's fewer than 7 links in a region, or links for less
  than a tenth of the shorter list.
- **Were the farms of a half-read village "actually seen"?** The village may not count, yet an
  estimate below what it showed would be plainly wrong. So it adds to no figure, and such an estimate
  is replaced by a warning.

## Rules that must always hold
1. The same villages and the same seed always give the same sample.
2. A village counts only when both its lists were read completely.
3. Each holding is linked at most once.
4. No estimate falls below the number of distinct farms actually seen.
5. Too little overlap produces a warning in place of an estimate.
6. No estimate is shown without the assumption that the lists are independent.
