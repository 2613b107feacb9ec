# Reviews

## 2027-01-07, at 53f1c23
One bug, in `score`. None in making a test bed, with or without `--no-plot`.

### Bug: a test bed that's cut short gives a false pass
An interrupted copy or download of a test bed is enough. The program's own runs don't leave one.

    tmp/main examples/coffee.csv --out tmp/bed --length 600 --rate 10 --drift 8 --seed 7
    printf 'apex_time,area\n49.2,260\n134.8,420\n151.2,300\n' > tmp/three.csv
    tmp/main score tmp/bed tmp/three.csv     # 3 ok and 4 missed, exit 3, which is right
    truncate -s 100000 tmp/bed/signal.csv
    tmp/main score tmp/bed tmp/three.csv

- **Right answer:** exit 2, with a reason and no report, as README.md says for a bad test bed. The signal now ends in the middle of a number, `234.6,-3.5738172441463893,-3`, with no line end. The truth table beside it says that peaks from 259 s to 565 s are inside the recording. NOTES.md excuses only damage between the header and the last sample.
- **What it did:** it exited with 0 and no warning, and printed `3 ok, 0 off, 0 merged, 0 missed, 0 extra, 4 absent`. So software that found three of seven peaks passes.
- Of the 500 cuts from 100,000 to 100,499 bytes, 210 passed like this: 199 inside a line, and 11 at a line's end. The rest were refused.
- truth.csv does it too. With the whole signal, and truth.csv cut at the end of its third peak's row or inside that row's last number, the same table gets `3 ok` and exit 0.

### For the owner to decide
README.md or NOTES.md names each of these, so none is counted as a bug. Each was tried, and could hurt a user.
1. **Should damage inside signal.csv be noticed?** With 4,901 of its 6,000 samples deleted from the middle, the example gets the usual counts, with no warning.
2. **Should a peak just after the last sample be pairable?** With `a,19.95,1,0,100`, `--length 20 --rate 10`, 48% of the peak is recorded. Software that reports it correctly, as `19.9,48`, fails with an `extra`, even with `--against inside`.

These are listed only for what they cost, since you've already settled them:

3. Pairing by time alone: with true peaks at 10 s (area 100) and 10.5 s (900), a found `10.2,900` is `off` by 800%, and the large peak is `missed`.
4. A narrow peak only gets a warning: the samples of `a,10,0.1,0,100` at 1 Hz add up to 399, where its true area is 100.
5. Ctrl-C during a run loses the earlier truth.csv. It also leaves the unfinished signal as a hidden file (54 MB after a second), which the next run there clears.
6. The plot is slow for very long lists. For an hour at 1 Hz, 10,000 compounds take 19 s and 30,000 take 149 s, or 2 s and 6 s with `--no-plot`.

### What else was tried
- 1,200 random test beds, half with values out to the limits, against a 200-digit model. Sampled signal values agreed to 6e-14, the parts of each area to 1e-15 of the whole, and the ordinary beds' apexes and heights were right. Every time was exact, every plot was valid XML, `--no-plot` gave the same two CSV files, and an exact table of the peaks passed.
- 1,500 scores full of ties and half milliseconds, against a model that lists every pairing. All of the reports and exit codes matched.
- 100 rounds of four runs, two with `--no-plot`, and four scores at once in one folder. No files were mixed. Runs were also interrupted, killed and repeated.
- About 30 odd lists of compounds (byte-order marks, line endings, quotes, blank cells, odd names), odd options, pipes, links, a list that's one of the outputs, and a report written to a full disk.
- Size: 2,000 peaks in one window score in 0.1 s, and 2 million found peaks in 5 s. 2,000 seeds gave 2,000 different baselines.
- Three plots, viewed in a browser. A name of more than about 100 characters runs off the legend's edge.

## 2027-01-07, second review, at 6f67d1f
Two new bugs, one of them small. The code hasn't changed since the review above, so its bug and its questions are still open.

### Bug 1: if the folder is replaced during a run, a truth table ends up beside another run's signal
A user starts a long run, moves its folder aside, and starts another with the same `--out`.

    printf 'name,retention,width,tailing,amount\nother,100,2,0,50\n' > tmp/other.csv
    tmp/main examples/coffee.csv --out tmp/bed --length 3600 --rate 1000 &
    sleep 0.5; mv tmp/bed tmp/old
    tmp/main tmp/other.csv --out tmp/bed --length 600 --rate 10; wait $!
    printf 'apex_time,area\n100,50\n' > tmp/found.csv
    tmp/main score tmp/bed tmp/found.csv

- **Right answer:** each folder holds one run's files, or has no truth.csv. That's rule 6 in NOTES.md, and README.md says it of two runs at once. The first run could finish in tmp/old, or exit with 1.
- **What it did:** both runs exited with 0, and printed nothing. tmp/bed has the second run's signal, with its one peak, beside the first run's truth.csv and plot.svg, with seven. The second run's truth table is lost, and tmp/old has only a signal. The found table is exactly right for the signal in tmp/bed, and got `7 missed, 1 extra`.
- It happened in all 13 tries, 5 of them with `--no-plot`.
- `rm -rf tmp/bed` in place of the `mv` does it too, once the first run has saved its signal and is drawing its plot (5 of 5). Before that, the first run exits with 1, which is right.
- It needs no second run at the same time. With `--out tmp/latest`, a link to a folder, point the link at a finished test bed during the run. That bed's truth.csv and plot.svg are overwritten, its signal stays, and the run exits with 0.
- `score` can mix two beds in the same way, though only in a very short moment. While a link was switched nonstop between two whole beds, 34 of 1,000 scores passed with `3 ok` and `4 absent`, for a table that fails against each bed. The beds were the two lists above at 600 s and 200 s, and the table was three.csv from the first review.

### Bug 2 (small): an `--out` that ends in `/.` is refused
    tmp/main examples/coffee.csv --out tmp/bed/. --length 600 --rate 10

- **Right answer:** the test bed, in tmp/bed. A script gets such a path from `"$root/$sub"` when `sub` is `.`. `--out .`, `--out tmp/bed/./` and `score tmp/bed/.` all work.
- **What it did:** it exited with 1, whether or not the folder was there, and printed `"(an invalid path, such as one with a name that's empty, . or .., or contains a slash)": the path or the operation is invalid`. Nothing was lost.

### For the owner to decide
1. **Should `score` read a test bed whose files are links to another folder?** Bazel and git-annex lay files out that way. It exits with 2, "access is denied", and advises editing package.stet. NOTES.md rules such links out only for making a test bed.
2. **Should an error of exactly 5.005% pass?** NOTES.md says that errors are worked out in floats. So 210.01 against 200 is `5.00` and `ok`, where by hand it's 5.01 and `off`. Times are rounded by their written digits.
3. **Should a list that isn't UTF-8 be read?** One Windows-1252 `µ`, even in a column that's ignored, has it refused with exit 2. Neither README.md nor NOTES.md names an encoding.

### What else was tried
- Apexes and heights of 500 peaks against a 260-digit model, with widths and tailings from 1e-30 to 1e30, and 100 of them near where the formula changes. They agreed to 6e-14 of the width and 2e-14 of the height.
- 10,000 seeds, 32 runs at a time under one new parent folder. Every baseline was different, smooth and within the drift.
- 1,500 crowded plots of up to 25 peaks. No numbers overlapped, no line left the frame, and every peak within the run had its mark. Four more were viewed in a browser.
- About 70 odd tables: CR line endings, stray quotes, cells of several lines, rows of commas, a header twice, invisible characters and unusual numbers. About 30 odd options and 45 ways to write the folder.
- Hard links, one bed inside another, a folder or a pipe in place of each file, other hidden files in the folder, a limit on file size, closed outputs, and the program's own output as its input. Files that the user may not write weren't tried, since the review ran as root.
- Size: 10,000 compounds for an hour at 20 Hz take 25 s with `--no-plot`. Scoring that bed against 600,000 found peaks with spans, which miss nearly all of its peaks, takes 19 s.
