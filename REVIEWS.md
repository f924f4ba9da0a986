# Reviews

## 2027-01-08, after `--min-pool`

**No bug found.** All of this was tried on the built program:
- The 23 given cases.
- 14,000 random files with ties, tight clusters, falling recall and predictions of 0 and 1, zoomed to
  a prediction's edge. None crashed. The unjoined pools, the summary and the bars matched a separate
  model, the curve never fell, and each range in view was visible or pointed at.
- 3,000 more files, whose joined pools matched a model of README.md's rule. In 790 of them the band
  kept a pool small.
- 1,500 studies of honest predictions, in five shapes. The worst shape was shaded 8 times in 300.
- Odd numbers and options, a byte-order mark, CRLF, stray quotes, a repeated header, a file cut short,
  a replaced input, links to the input and the output, a full disk, and the program's output as input.
- Seven awkward files of 2 million rows, each under 2 s, and 20 million ordinary rows, in under 5 s.
- Four charts, viewed in Chromium.

### For the owner to decide
Each of these follows the written rules, but could mislead a reader. The worst is first. In each
example, all the answers have the same gap.

1. **Should a prediction that plainly failed be pointed out, even where it can't be shaded?** There are
   three ways for one to go unnamed, and no output then gives its own figures.
   - It's pooled with good lower ones. With 9,900 of 10,000 right at 90% and **0 of 300 at 95%**,
     there's one pool at 96.12%, and "No range is clearly overconfident".
   - It's spared along with honest higher ones. With **0 of 100 at 70%**, 8,000 of 10,000 at 80% and
     5,000 of 10,000 at 90%, only 90% is named.
   - It's rare, and good ones lie just above it. With **0 of 99 at 90%**, and 9 of 10 at each of
     0.900001, 0.900002 and so on to 0.904, nothing is named.
2. **Should a good stretch between two poor ones be shaded?** With 0 of 1,000 at 70%, **900 of 1,000 at
   80%** and 0 of 2,000 at 90%, all of 70% to 90% is called overconfident.
3. **Should `--min-pool` leave a spike that another join would remove?** Take 0 of 9 at 50%, 9 of 10 at
   80% and 1 of 1 at 90%. `--min-pool 10` joins the first two, and the band then has no room for the
   third, so **one answer still sends the curve to 100%**. The ticket's rule alone gives one pool.
   NOTES.md expects this of "a very large N", but 10 is enough. With honest, evenly spread predictions
   and N of 100, a small pool stayed at 0% or 100% in 7 of 200 studies of 300 answers, and in 1 of 200
   studies of 1,000. This belongs with the open question in NOTES.md.
4. **Should the chart say that its band supposes independent answers?** Only README.md does, and charts
   get passed around. 85 of 100 at 90% isn't overconfident, but the same rows given twice are.
