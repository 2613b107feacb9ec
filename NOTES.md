# Notes

## Open questions about the spec
None.

## Rules that must always hold
1. A true area is the area of the whole peak, including the tail past the last sample. It's never less than the area inside the recording.
2. The truth table describes the signal: take the baseline away, and what's left is the listed peaks, with the listed apex times, heights and areas.
3. The CSV has exactly run length × rate samples, and sample i is at time i ÷ rate.
4. Every compound has one truth row. The rows are sorted by apex time, and their ids are distinct.
5. The same options always give the same bytes.
6. A truth table is never left beside another run's signal or plot, or scored with another run's signal.
7. A run with `--no-plot` never draws a plot, and its signal.csv and truth.csv have the same bytes as without that option.
8. In a score, every true peak and every found peak is in exactly one row, and no pair is further apart than the window.
9. A table of exactly the peaks whose expected area isn't 0, with their apex times and those areas, passes with every error 0.00.
10. Late peaks are optional. The exact table passes in the same way with all of them left out. They never change another true peak's row, and a table that passes against a bed without them still passes, with them absent.
11. Scoring changes no file, and the order of the found rows never changes the report.
12. A test bed as the program made it is never refused as cut short.

## Other rules
### The compounds and the options
- The compounds' columns may be in any order. Other columns, blank lines and spaces around cells are ignored. A list that repeats one of the five columns is refused.
- A compound is listed even if its amount is 0 or it comes after the recording. A list with no compounds gives just the baseline.
- Names may repeat, and can't have control characters. Peaks with the same apex time keep the order in which they were listed.
- So that no result overflows, a compound's numbers and the drift are from 0 to 1e30, and a width is at least 1e-30.
- The length and the rate are exact decimals, with at most 9 places and below about 9.2e9. A run has at most 1e15 samples.
- Only a first argument of `score` means that command. A list of compounds with that name can be given as `./score`, or after an option.

### The signal and the truth table
- The recording ends at its last sample, which is one interval before the run length.
- The baseline is scaled to the run, with a few swings in each. So its course depends on the seed and the length, and not on the rate or the compounds. There's no fast noise.
- The three parts of an area are right to about 1e-15 of the whole, so a part that is smaller than that may be written as 0.
- The CSV files have a header and LF line endings. Numbers are written in full, maybe with an exponent, except that one smaller than about 2e-308 is written as 0.

### The plot
- The plot goes on for 15% past the run length if any peak has more than 0.05% of its area after the last sample. A peak whose apex is then out of view has no mark, but is in the legend.
- A peak's number is above its apex, or along the top of the plot if there's no room there. Numbers overlap only once the top is full too, which takes more than 25 peaks. One may cover the tip of a crowded peak. Placing them takes under a second for 1,000 compounds, and over a minute for 30,000.
- The legend rounds to four significant digits, with an exponent where a number wouldn't fit. "Past the end" is the share of the true area after the last sample, or a dash if that's 0.05% or less.

### The folder
- A run is refused if its list of compounds is the folder's signal.csv, plot.svg or truth.csv. If any of those three is a symbolic link, it changes nothing and exits with 1. Both hold with `--no-plot` too. The folder itself may be a link.
- A run that fails or is interrupted while it writes may leave the folder with no truth.csv, and so lose the earlier one. A run with `--no-plot` that can't remove plot.svg exits with 1, and leaves no truth.csv.
- Each command keeps to one folder, even if that's renamed or a link to it is repointed. A score keeps to the one that it opened, and a run to the one that was there when it began, or else the one that it made. If a run's folder is deleted, it exits with 1, unless it had saved everything.
- A score waits for a run that's saving into the same folder.
- A score's signal.csv and truth.csv have to be regular files, and not pipes. Its folder and its found table may be links.

### Scoring
- The found table's layout is as free as a list of compounds', and one that repeats any of its four columns is refused. Its numbers are from -1e30 to 1e30, a blank `start` or `end` is refused as a bad number, and it may have no rows. The window and the tolerance are from 0 to 1e6.
- All times, and the window, are rounded to the nearest millisecond before they're compared, even a start with its own end, or an apex with the last sample. A time is rounded as the report would write it, and a half goes away from 0, so 1.0005 is 1.001.
- True peaks are ordered by rounded apex time, then expected area, then id. Found peaks are ordered by rounded apex time, then area, then unrounded time, and the extras are listed in that order.
- If pairings tie on the count of pairs and the total of time differences, the one whose first differing pair has the earlier true peak is taken, or else the earlier found peak.
- Two tables of 2,000 peaks score within ten seconds, however crowded. Time and memory grow with the number of possible pairs: two tables of 30,000, all within one window, take about 10 s and 1 GB.
- An error is worked out in floats and then rounded to two decimals, with a half going away from 0. It's never `-0.00`, and is `inf` or `-inf` if it's too large to compute. It's the printed error that's compared with the tolerance.
- The report's names, times and areas are written as in the truth table, unrounded. Cells that don't apply are empty.
- In a bed's files, a line end is LF or CR LF, and an empty file counts as cut short.
- With exit code 2, there's a reason on standard error and nothing on standard output. With 1, which includes a closed pipe, the reason takes the place of the counts.
