# Reviews

These describe the program as it was then. The owner has since settled questions 1 and 4 to 7, and the
open question that 3 mentions. README.md says what holds today.

## 2027-01-08, after `--min-pool`

**No bug found.** All of this was tried on the built program:
- The 23 given cases.
- 14,000 random files with ties, tight clusters, falling recall and predictions of 0 and 1, zoomed to
  a prediction's edge. None crashed. The unjoined pools, the summary and the bars matched a separate
  model, the curve never fell, and each range in view was visible or pointed at.
- 3,000 more files, whose joined pools matched a model of README.md's rule. In 790 of them the band
  kept a pool small.
- 1,500 studies of honest predictions, in five shapes. The worst shape was shaded 8 times in 300.
- Odd numbers and options, a byte-order mark, CRLF, stray quotes, a repeated header, a file cut short,
  a replaced input, links to the input and the output, a full disk, and the program's output as input.
- Seven awkward files of 2 million rows, each under 2 s, and 20 million ordinary rows, in under 5 s.
- Four charts, viewed in Chromium.

### For the owner to decide
Each of these follows the written rules, but could mislead a reader. The worst is first. In each
example, all the answers have the same gap.

1. **Should a prediction that plainly failed be pointed out, even where it can't be shaded?** There are
   three ways for one to go unnamed, and no output then gives its own figures.
   - It's pooled with good lower ones. With 9,900 of 10,000 right at 90% and **0 of 300 at 95%**,
     there's one pool at 96.12%, and "No range is clearly overconfident".
   - It's spared along with honest higher ones. With **0 of 100 at 70%**, 8,000 of 10,000 at 80% and
     5,000 of 10,000 at 90%, only 90% is named.
   - It's rare, and good ones lie just above it. With **0 of 99 at 90%**, and 9 of 10 at each of
     0.900001, 0.900002 and so on to 0.904, nothing is named.
2. **Should a good stretch between two poor ones be shaded?** With 0 of 1,000 at 70%, **900 of 1,000 at
   80%** and 0 of 2,000 at 90%, all of 70% to 90% is called overconfident.
3. **Should `--min-pool` leave a spike that another join would remove?** Take 0 of 9 at 50%, 9 of 10 at
   80% and 1 of 1 at 90%. `--min-pool 10` joins the first two, and the band then has no room for the
   third, so **one answer still sends the curve to 100%**. The ticket's rule alone gives one pool.
   NOTES.md expects this of "a very large N", but 10 is enough. With honest, evenly spread predictions
   and N of 100, a small pool stayed at 0% or 100% in 7 of 200 studies of 300 answers, and in 1 of 200
   studies of 1,000. This belongs with the open question in NOTES.md.
4. **Should the chart say that its band supposes independent answers?** Only README.md does, and charts
   get passed around. 85 of 100 at 90% isn't overconfident, but the same rows given twice are.

## 2027-01-08, a second look

**No bug found.** This review went where the last one didn't, again on the built program:
- 3,000 random charts, with zooms and joins, read back from the SVG. Their totals, ranked ranges and
  ranges' tooltips agreed with the summary, the report and the rows. No range's label took in a
  neighbor, and the drawn curve never fell or left the drawn band.
- 402 charts measured in Chromium, two of them with 10 million answers. No words overlapped or were
  cut off, and every bar and range could be hovered over.
- Whether the drawn band holds a known true curve, in 500 studies of each of nine shapes. The worst
  shape was missed 23 times, which is within 1 in 20.
- Named pipes, `/dev/stdin` and `/dev/stdout`, closed and half-read streams, pipes that stall for two
  minutes, odd file names, extreme seeds, and one core in place of four.
- Blank lines, cells of several lines, R's way of writing CSV, and UTF-16 and CR line ends, which are
  refused.
- A 4.5 GB file, in 9 s, and 2 million rows in up to 196 tight clusters, in under 3 s.

### For the owner to decide
These follow on from the four above, and the worst is first. In each example, all the answers have the
same gap.

5. **Should the summary's `from` and `to` select the same rows in the analyst's own file?** They may not
   if predictions have more than 15 decimal places, as Python writes them. Take 50 of 100 right at 0.5,
   400 of 1,000 at `0.8999999761581421` (a 32-bit 0.9) and 95 of 100 at 0.95. The overconfident row has
   1,000 answers, from `0.899999976158142` to the same, and **filtering the file by that finds none**.
   With 2,000 random unrounded predictions, some row's count differed in 99 files of 100. Rule 9 in
   NOTES.md holds only after the rounding that NOTES.md also gives. README.md says "in full", and
   doesn't mention that rounding.
6. **Should one wrong answer be enough to blame a prediction?** With **0 of 1 at 81%** and 0 of 5 at
   99%, it's "Overconfident at 81% to 99%", though an honest 81% is wrong about one time in five. The
   sparing rule asks for just this, since one wrong answer above 80% is "clearly short". But rule 5 in
   NOTES.md says that it never happens, so one of the two should give way. Larger studies have it less
   often. With 100 honest answers from 50% to 90%, and 0 of 10 at 99%, honest ones were shaded in 34
   studies of 500. With 2,000 from 50% to 95%, they were in 13.
7. **Should the band be drawn narrow where no prediction was made?** With 200 of 1,000 at 20% and 950 of
   1,000 at 95%, it hugs the ideal all the way between them, as the "95% band for the whole curve". Yet
   **recall at 60% could be anything from 20% to 95%**. NOTES.md says that those lines decide nothing,
   but on the chart only the empty bars hint at it.
8. **Should it warn when a quoted cell holds what look like rows?** An export that doesn't escape its
   quotes can lose answers that way. This is valid CSV, and it's counted as **2 answers, not 4**:

       predicted,outcome,days,word
       0.9,1,1,"
       0.1,0,1,b
       0.2,0,1,"
       0.2,0,1,c
