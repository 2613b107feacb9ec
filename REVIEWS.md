# Reviews

## 2027-01-07, at 53f1c23
One bug, in `score`. None in making a test bed, with or without `--no-plot`.

### Bug: a test bed that's cut short gives a false pass
An interrupted copy or download of a test bed is enough. The program's own runs don't leave one.

    tmp/main examples/coffee.csv --out tmp/bed --length 600 --rate 10 --drift 8 --seed 7
    printf 'apex_time,area\n49.2,260\n134.8,420\n151.2,300\n' > tmp/three.csv
    tmp/main score tmp/bed tmp/three.csv     # 3 ok and 4 missed, exit 3, which is right
    truncate -s 100000 tmp/bed/signal.csv
    tmp/main score tmp/bed tmp/three.csv

- **Right answer:** exit 2, with a reason and no report, as README.md says for a bad test bed. The signal now ends in the middle of a number, `234.6,-3.5738172441463893,-3`, with no line end. The truth table beside it says that peaks from 259 s to 565 s are inside the recording. NOTES.md excuses only damage between the header and the last sample.
- **What it did:** it exited with 0 and no warning, and printed `3 ok, 0 off, 0 merged, 0 missed, 0 extra, 4 absent`. So software that found three of seven peaks passes.
- Of the 500 cuts from 100,000 to 100,499 bytes, 210 passed like this: 199 inside a line, and 11 at a line's end. The rest were refused.
- truth.csv does it too. With the whole signal, and truth.csv cut at the end of its third peak's row or inside that row's last number, the same table gets `3 ok` and exit 0.

### For the owner to decide
README.md or NOTES.md names each of these, so none is counted as a bug. Each was tried, and could hurt a user.
1. **Should damage inside signal.csv be noticed?** With 4,901 of its 6,000 samples deleted from the middle, the example gets the usual counts, with no warning.
2. **Should a peak just after the last sample be pairable?** With `a,19.95,1,0,100`, `--length 20 --rate 10`, 48% of the peak is recorded. Software that reports it correctly, as `19.9,48`, fails with an `extra`, even with `--against inside`.

These are listed only for what they cost, since you've already settled them:

3. Pairing by time alone: with true peaks at 10 s (area 100) and 10.5 s (900), a found `10.2,900` is `off` by 800%, and the large peak is `missed`.
4. A narrow peak only gets a warning: the samples of `a,10,0.1,0,100` at 1 Hz add up to 399, where its true area is 100.
5. Ctrl-C during a run loses the earlier truth.csv. It also leaves the unfinished signal as a hidden file (54 MB after a second), which the next run there clears.
6. The plot is slow for very long lists. For an hour at 1 Hz, 10,000 compounds take 19 s and 30,000 take 149 s, or 2 s and 6 s with `--no-plot`.

### What else was tried
- 1,200 random test beds, half with values out to the limits, against a 200-digit model. Sampled signal values agreed to 6e-14, the parts of each area to 1e-15 of the whole, and the ordinary beds' apexes and heights were right. Every time was exact, every plot was valid XML, `--no-plot` gave the same two CSV files, and an exact table of the peaks passed.
- 1,500 scores full of ties and half milliseconds, against a model that lists every pairing. All of the reports and exit codes matched.
- 100 rounds of four runs, two with `--no-plot`, and four scores at once in one folder. No files were mixed. Runs were also interrupted, killed and repeated.
- About 30 odd lists of compounds (byte-order marks, line endings, quotes, blank cells, odd names), odd options, pipes, links, a list that's one of the outputs, and a report written to a full disk.
- Size: 2,000 peaks in one window score in 0.1 s, and 2 million found peaks in 5 s. 2,000 seeds gave 2,000 different baselines.
- Three plots, viewed in a browser. A name of more than about 100 characters runs off the legend's edge.
