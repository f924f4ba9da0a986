# Notes

## Open questions about the spec
- **Where does a long gap begin?** The spec doesn't say. Here it's 7 days or more, unless
  `--long-from` says otherwise. A fixed default keeps charts of different weeks comparable.
- **How sure is the band?** The spec doesn't say. Here it's 95% for the whole curve at once. That's
  wider than 95% at each point, which would shade some range of most honest models by chance.
- **Are short and long gaps pooled together?** Here each is pooled by itself, so the rules below
  hold for each panel, and one prediction may be in a pool of both.

## Rules that must always hold
1. Identical predictions always land in the same pool.
2. Every answer is counted once: the pool counts add up to the number of answers.
3. The fitted curve never falls as predictions rise.
4. A range is called overconfident only when its whole band lies below the diagonal.
5. A few unlucky answers don't get honest predictions called overconfident.
6. The same answers and seed give the same chart, in whatever order the rows come.
