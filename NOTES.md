# Notes

## Open questions about the spec
- **Whose apex is it, when peaks overlap?** The truth table gives the apex and height of each peak by itself, without its neighbors or the baseline. The summed signal may peak a little to one side, and has no maximum at all for a shoulder. In README.md's example, theophylline is listed at 151.16 s and 22.98 high, while the peaks' sum tops out at 150.8 s and 25.25, and caffeic acid is only a shoulder. Should the table list the sum's apex too?
- **What are width, tailing and amount?** They're taken as the parameters of an exponentially modified Gaussian: its standard deviation, the time constant of its tail, and its whole area. The retention time is the Gaussian's center, so a tailing peak's apex comes after it.
- **What if the run length times the rate isn't a whole number?** No CSV can have exactly that many samples, so the options are refused, and not rounded.
- **What is "the area inside the recording"?** It's taken as the integral of the peak's curve from the first sample to the last. Adding up the samples of a peak that's narrower than the time between them can give more than its true area: four times as much, for a width of 0.1 s at 1 Hz. Such a peak gets a warning. Should it be refused?
- **Should a run that's interrupted keep the earlier one?** The earlier truth.csv is removed as soon as writing starts, so Ctrl-C during a long run leaves the earlier signal and plot without it. Keeping it until the new files are ready would shorten that time to a moment.
- **How many compounds must a list be able to hold?** Placing the plot's numbers takes time that grows with the square of the count. A run of 3,600 samples takes under a second with 1,000 compounds, and over a minute with 30,000. Placing them by the drawn line would cure that, and would stop a number from sometimes covering the tip of a crowded peak, but it would change the bytes of most plots.

## Rules that must always hold
1. A true area is the area of the whole peak, including the tail past the last sample. It's never less than the area inside the recording.
2. The truth table describes the signal: take the baseline away, and what's left is the listed peaks, with the listed apex times, heights and areas.
3. The CSV has exactly run length × rate samples, and sample i is at time i ÷ rate.
4. Every compound has one truth row. The rows are sorted by apex time, and their ids are distinct.
5. The same options always give the same bytes.
6. A truth table is never left beside another run's signal or plot.

## Other rules
- The recording ends at its last sample, which is one interval before the run length.
- A compound is listed even if its amount is 0 or it comes after the recording. A list with no compounds gives just the baseline.
- Names may repeat, and can't have control characters. Peaks with the same apex time keep the order in which they were listed.
- The compounds' columns may be in any order. Other columns, blank lines and spaces around cells are ignored. A list that repeats one of the five columns is refused.
- So that no result overflows, a compound's numbers and the drift are from 0 to 1e30, and a width is at least 1e-30.
- The length and the rate are exact decimals, with at most 9 places and below about 9.2e9. A run has at most 1e15 samples.
- The baseline is scaled to the run, with a few swings in each. So its course depends on the seed and the length, and not on the rate or the compounds. There's no fast noise.
- A peak whose width is less than the time between samples gets a warning on standard error, and the files are still written.
- The CSV files have a header and LF line endings. Numbers are written in full, maybe with an exponent, except that one smaller than about 2e-308 is written as 0.
- The three parts of an area are right to about 1e-15 of the whole, so a part that is smaller than that may be written as 0.
- A run that fails or is killed while it writes may leave the folder with no truth.csv. A run whose output would replace its own list of compounds is refused.
- If signal.csv, plot.svg or truth.csv is a symbolic link, the run changes nothing and exits with 1. The folder itself may be a link.
- The plot goes on for 15% past the run length if any peak has more than 0.05% of its area after the last sample. A peak whose apex is then out of view has no mark, but is in the legend.
- A peak's number is above its apex, or along the top of the plot if there's no room there. Numbers overlap only once the top is full too, which takes more than 25 peaks.
- The legend rounds to four significant digits, with an exponent where a number wouldn't fit. "Past the end" is the share of the true area after the last sample, or a dash if that's 0.05% or less.
