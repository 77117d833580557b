# Reviews
Bugs 1, 2, 3 and 5 are fixed, and the report now counts the sheet's `common parcel` rows. The owner has
kept the rule that rounding covers the farms seen. Bugs 4 and 6 and the other gaps are still open.

## 2027-01-09, at 8a22f5a
Four bugs, of which the last two are small. The program wasn't changed.

**Tried,** on the built program, against registers on the loopback address: 400 random surveys against
a separate model of the estimate and its rounding, each with its sheet fed back (all agreed); each of
the demo's 159 listed doubts, decided the other way; names and parcels in many scripts; ids, codes and
cursors with quotes, line ends and NULs, and ids of 3 MB; odd, doubled, cut and piped CSV files; odd
JSON; busy, failing and silent servers; tokens in messages; the limits of `--round`; a frame of 500,000
villages; and a village of 20,000 farms (12 s, or 57 s without parcels).

"The demo" below is `estimate demo/frame.csv --seed 2027`, set up as in README.md. Its total is 5,834.

### Bugs, worst first
**1. With `--decisions` given twice, the first file is dropped without a word.**
- Input: two clerks' files, each under the header `village,land_id,subsidy_id,decision`. a.csv has
  `C01,L17,S3434149153,different`, and b.csv has `P02,L27,S1052838943,different`. Run the demo with
  `--decisions a.csv --decisions b.csv`.
- Right: a total of 5,843, as when both rows are in one file, or else a refusal or a warning. Rule 7 in
  NOTES.md says that every decision is followed, warned of or refused.
- Seen: 5,839, no decision for Coast, no warning, and exit code 0. It's the same if a.csv doesn't exist.
  `review` leaves a.csv's decision off the new sheet, which README.md says can replace the old file.

**2. A weak link's stated effect is wrong if one of its holdings has another partner, even in sign.**
- Input: the demo with `--doubts 100` says of `H07,L79,S8332250086`, "4 farms more if this link is
  wrong". Decide that pair `different`. `H04,L24,S2323323575` is another.
- Right: an effect of 0. README.md says that doubts are ranked by "how far the total would move if that
  one pair were decided the other way", and that `different` frees both holdings for other partners.
- Seen: the total stays at 5,834. The other 157 listed effects are right.
- Wrong sign: one village has 10 sure links, and 20 unrelated holdings on each list. Add four named
  "Ana Horvat", without parcels: L1 of 2 ha, L2 of 1.5, S1 of 2 and S2 of 2.6. The total is 90, and the
  first doubt, L1 with S1, says "8 farms more". With that pair `different`, it's 83, or 7 fewer.
- False alarm: one village has 6 sure links, and three named "Ana Horvat": L1 of 2 ha with parcel 1, and
  S1 of 2 ha and S2 of 1.9 without parcels. It says "no estimate if this link is wrong" of L1 and S1,
  and "no estimate" under "Farms if all are wrong". With that pair `different`, it's 8, as before.

**3. Punctuation between a 0 and a letter makes another parcel.**
- Input: "Ana Horvat", 2 ha, in both lists, with parcel `12/0A` in one and `12/0/A` in the other, beside
  10 sure links and 20 unrelated holdings on each list. `0A 12` and `0 A 12` do the same.
- Right: a link with a score of 100, and 84 farms, as with `12/1A` and `12/1/A`. NOTES.md says that
  parcels are compared without punctuation, so that "12a is 12/a".
- Seen: a near miss with a score of 45, and 92 farms. The farm is counted twice.

**4. A frame is refused if two of its other columns have the same name.**
- Input: `sample` on a frame with the header `region,village,n,n` and the row `R,V,,`.
- Right: the sample `R,V`. NOTES.md says of the frame that other columns are ignored.
- Seen: exit code 2, "two columns have the same name, on line 1".

### For the owner to decide
Each of these was seen, and could hurt a user. Unless it says otherwise, there's no warning, and the
exit code is 0.
- **Rounding can nearly double a region** (the open question in NOTES.md). With `--round 100`, 104 farms
  of which 101 were seen read 100, 0 and 200, where the ticket asks for 100, 0 and 100. Ten such regions
  read 200 each, over a total of 1,100. The report only says that figures are rounded separately.
- **A village that's empty in both registers counts as having no farms.** If both answer 5 of 10 codes
  with a total of 0, as they may for codes that they don't know, 1,000 farms read 500, with a standard
  error of 0.
- **One server under two names** (`localhost` and `127.0.0.1`) passes as both registers. "On neither"
  fell from 36 to 0.
- **A list that changes between pages, without `revision`,** still counts: a holding was skipped, and its
  link lost. So does a list that's cut to 10 of its 20 holdings and gives a total of 10.
- **One bare NaN hides its whole page.** The village gets its warning, but the region's estimate was 20,
  where that page had 99 good holdings.
- **A second partner is never shown.** An owner of parcels 1 and 2, and a claim for each under the same
  name and size, make a sure link and an extra farm, with no doubt and an empty sheet.
- **An id that a spreadsheet has changed can be another holding's.** A `same` for `007`, saved as `7`,
  was applied to holding `7`, and broke two true links.
- **Roman numerals are letters, and not numbers that stay apart.** Parcels `I/II` and `II/I` made a weak
  link of two farms with different names and sizes. So did `n/a`, when each list had it just once.
- **A silent register costs two minutes for every four villages,** and the run never gives up early.
  Eight villages took 245 s, and each got its warning. The messages meanwhile speak of 10 s, not 30.

## 2027-01-09, a second review, at 3e0b4e9
Two more bugs, of which the second is small. They're numbered on from those above, which are still
open. The program wasn't changed.

**Tried,** on the built program, against registers on the loopback address: parcels in 66 sets of
Unicode digits; ties among 300 namesakes; the standard error over 1,000 draws of the demo; https with
a good, an untrusted and a misnamed certificate; gzip that's whole, cut or a bomb; answers that stall
or drip; nulls, repeated keys and wrong types in a page; addresses with queries; signals during a
survey; a full or closed output; frames that were joined; the sheet's marks; and 10,000 villages in 1,
50 and 5,000 regions, with up to 57,000 decisions (under 40 s each).

### Bugs, worst first
**5. In many scripts' digits, different parcels are one, and a leading zero makes another.**
- Input: one village has 10 sure links, and 20 unrelated holdings on each list. Add "Ana Horvat" of 2 ha
  with parcel `១២/៣` to one list, and "Ivo Babic" of 5 ha with `១/២៣` to the other. Those are 12/3 and
  1/23 in Khmer digits. Gujarati's `૧૨/૩` and `૧/૨૩` do the same.
- Right: no link, and 92 farms, as in ASCII or Devanagari digits. NOTES.md says that "1/23 isn't 12/3",
  and that parcels are compared without leading zeros.
- Seen: a weak link, and 84 farms. If both have the same name and size, it's a sure link, with no doubt.
- Leading zeros: give both "Ana Horvat" and 2 ha, with `០១២/៣` and `១២/៣`. That should be a link and 84
  farms, and is a near miss and 92. With all of the demo's parcels in Gujarati or Khmer digits, in both
  registers, no region has an estimate. In Devanagari digits, the total is 5,834 as it should be.
- 52 of the 66 sets have both faults, including Tamil, Telugu, Kannada, Gurmukhi, Lao and Tibetan.
  Arabic, Persian, Bengali, Thai and Burmese digits are right.

**6. Small: a large village with names of four words takes minutes.**
- Input: the demo's village `big-20000`, with no parcels in the subsidy register. Give each farm a name
  such as "María Guadalupe Hernández García", the same in both lists, from 20 first names and 20
  surnames.
- Right: under a minute. README.md gives about 17 s for 20,000 farms, and three times that without
  parcels, and sets no condition on names.
- Seen: 206 s, where the demo's own names took 43 s. `big-5000` took 14.5 s, against README.md's 3 to 6.

### For the owner to decide
Each of these was seen, with no warning and an exit code of 0.
- **Overlap is only checked for a whole region.** If the subsidy register puts `KO` before each parcel
  in five of Coast's ten villages, they lose nearly all their links, and Coast reads 3,110, not 2,017.
- **A register that lists each farm twice, under two ids,** as for two years' claims, doubles the
  estimate. The demo read 11,921.
- **A placeholder name is taken as a name.** With "Name withheld" for every holder of `big-5000`, and no
  parcels in one register, "On neither" fell from 479 to 1, with a standard error of 1. All the links
  were weak. It also took 1.2 GB, not 30 MB, and that grows with the square of the village.
- **The report says "There are none" of doubtful links while the sheet has rows.** With 20 tenants who
  each claim one of an owner's four parcels, 30 farms read 86. Only `review` shows those pairs.
- **The printed sample is accepted as a frame.** `sample` piped into `estimate` reads 2,984 with a
  standard error of 25, where the frame gives 5,834.
- **A second header is only refused if its cells match exactly.** README.md just says that it's refused.
  `Region,Village` is drawn as a village. If `name,region,village` follows `region,village,name`, the
  rows below it are read by the wrong columns, so `sample` draws their regions as villages.
- **A new sheet drops the clerks' own columns,** such as notes, though it's meant to replace their file.
  And in a file that's edited by hand, a ditto mark `"` as the note of two rows hides the second row's
  decision, since that's valid CSV: bug 1's two decisions gave 5,838, not 5,843.
- **A formula after a separator and a space gets no mark.** The parcels `1` and `=1+1` are printed as
  `1; =1+1`, unquoted, though `a;=1` and ` =1` are each marked. It could run in a spreadsheet that
  splits at semicolons and trims spaces. No spreadsheet was tried.
- **With few villages, the standard error promises too much.** With `--per-region 2`, the demo's true
  total was within two standard errors in 84% of 200 draws. With 10, it was in 94%.
