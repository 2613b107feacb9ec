# Notes

## Open questions about the spec
- **Whose apex is it, when peaks overlap?** The truth table gives the apex and height of each peak by itself, without its neighbors or the baseline. The summed signal may peak a little to one side, and has no maximum at all for a shoulder.
- **What are width, tailing and amount?** They're taken as the parameters of an exponentially modified Gaussian: its standard deviation, the time constant of its tail, and its whole area. The retention time is the Gaussian's center, so a tailing peak's apex comes after it.
- **What if the run length times the rate isn't a whole number?** No CSV can have exactly that many samples, so the options are refused, and not rounded.
- **What is "the area inside the recording"?** It's taken as the integral of the peak's curve from the first sample to the last. Adding up the samples of a peak that's narrower than the time between them can give more than its true area.

## Rules that must always hold
1. A true area is the area of the whole peak, including the tail past the last sample. It's never less than the area inside the recording.
2. The truth table describes the signal: take the baseline away, and what's left is the listed peaks, with the listed apex times, heights and areas.
3. The CSV has exactly run length × rate samples, and sample i is at time i ÷ rate.
4. Every compound has one truth row. The rows are sorted by apex time, and their ids are distinct.
5. The same options always give the same bytes.
6. A truth table is never left beside another run's signal or plot.
