# Synthetic chromatogram test beds

Makes chromatograms whose correct peak areas are known, for testing baseline correction and the splitting of overlapped peaks. Tailing peaks sit on a slowly drifting baseline, and each true area includes the tail that runs past the end of the recording. It can then [score](#scoring) the peaks that your software finds.

    stet build
    tmp/main examples/coffee.csv --out tmp/bed --length 600 --rate 10 --drift 8 --seed 7

| Option | Meaning |
|-|-|
| `--out`, `-o` | The folder to write to. It's made if it's missing, and an earlier run's files are replaced. |
| `--length` | The run length, in seconds. |
| `--rate` | Samples per second. The length times the rate has to be a whole number. |
| `--drift` | How far the baseline may wander from 0, in signal units. It's 1 by default, and 0 is flat. |
| `--seed` | Chooses the baseline's course. It's 0 by default. |
| `--no-plot` | Takes no value. The plot isn't drawn, which saves about half of the time, and any earlier plot.svg is removed from the folder. The other two files are the same as without it. |

It exits with 2 for a bad option or list of compounds, and with 1 if it can't write the output. Input that isn't UTF-8 is refused, here and in a score.

## The compounds
    name,retention,width,tailing,amount
    caffeine,390,5,12,1300

Each peak is an exponentially modified Gaussian. `retention` is the Gaussian's center and `width` its standard deviation. `tailing` is the time constant of the tail, or 0 for none. All three are in seconds, and a tailing peak's apex comes after its retention time. `amount` is the area, in signal units × seconds.

## The output
- **signal.csv** has `time`, `signal`, and the true `baseline` that's part of that signal.
- **truth.csv** has `id`, `name`, `apex_time`, `height` and `true_area`. The apex and the height are those of the peak by itself, above the baseline, so the summed signal may peak a little to one side, and has no maximum at all for a shoulder. `area_before`, `area_inside` and `area_after` divide the true area at the first and last samples.
- **plot.svg** shows the signal, the baseline, each peak shaded and numbered with its id, and the start of any tail past the end. It's left out with `--no-plot`.

Each area is an integral of the peak's curve, and not a sum of samples. If a peak's width is less than the time between samples, they can add up to several times its true area. Such a peak gets a warning on standard error, and the files are still written.

## Scoring
    tmp/main score tmp/bed examples/coffee_found.csv

The first argument after `score` is a test bed's folder. The second is a CSV of the peaks that your software found, with the columns `apex_time` and `area`, and maybe both `start` and `end`.

| Option | Meaning |
|-|-|
| `--window` | How far apart a true apex and a found one may be, in seconds. It's 2 by default. |
| `--tolerance` | How far a found area may be from the expected one, in percent. It's 5 by default. |
| `--against` | `whole`, the default, expects the true area. `inside` expects the area inside the recording. |

Peaks are paired by apex time, to the millisecond. No peak is in two pairs, and a later true peak always gets a later found peak. The pairing with the most pairs is taken, and then the one with the least total of time differences. **Time alone can confuse peaks that nearly coincide:** if your software puts two of them in the other order, or misses one, an area may be compared with its neighbor's.

A true peak is *late* if its apex is after the last sample and its expected area isn't 0. Your software may report it or leave it out. The other peaks are paired first. The late ones are then paired by the same rules, with the found peaks after the last one that was paired, or with all of them if none was.

The report is CSV, on standard output. Each true peak has a row, in id order, and the extras follow.

    id,name,apex_time,found_time,expected_area,found_area,error_percent,verdict
    1,trigonelline,49.154826486260575,49.2,260,260,0.00,ok
    2,theobromine,134.79188368292287,134.8,420,377,-10.24,off

| Verdict | Meaning |
|-|-|
| `ok` | A pair whose error, 100 × (found − expected) ÷ expected to two decimals, is within the tolerance. |
| `off` | Any other pair. |
| `merged` | An unpaired true peak that isn't absent, and whose apex is from some found peak's start to its end, inclusive. |
| `missed` | Any other unpaired true peak that isn't absent. |
| `extra` | An unpaired found peak. |
| `absent` | A true peak whose expected area is 0, which is never paired, or an unpaired late peak. |

Standard error gets the count of each verdict. It exits with 0 if every row is ok or absent, and with 3 if not. It exits with 2 for a bad option, test bed or table of found peaks, and with 1 if it can't write the report.

A test bed is refused if signal.csv or truth.csv is a symbolic link, wherever it points, or is cut short. A file counts as cut short if it doesn't end with a line end, which the found table doesn't need. So does signal.csv if it ends before the apex of a peak whose `area_inside` is over 51% of its true area. **Other damage may go unnoticed,** such as whole rows lost from truth.csv, or samples lost from the middle. Only the header and the last sample of signal.csv are read.

## What's proved, and what's tested
Proved, about a test bed's numbers:
- The signal, the plot and the truth table are made from one list of compounds, which is read from the file that you name, and from the length, rate, drift and seed that you give.
- The sample count is exactly the length times the rate. The samples are made once each, in order, and sample i's time is i ÷ rate, apart from rounding.
- Each sample's signal is its baseline plus every listed peak at that time, and nothing else.
- Each compound has one truth row. The rows are sorted by apex time, and numbered 1, 2, 3 and so on.
- A row's apex and height are worked out from its own compound. So are `area_before`, `area_inside` and `area_after`, using the times of the first and last samples.
- Each true area is the compound's whole amount, and is never less than `area_inside`. Those three parts add up to it, apart from rounding (at most 1e-14 of the area, plus 1e-30). This is about the peak's curve: if a peak is narrower than the time between samples, its samples can add up to far more.

Proved, about saving:
- A run saves and removes files in just one open folder, which it opened by the path that you give.
- An earlier truth.csv is removed before anything is saved. The new one is saved only once the run's other files are on the disk.
- With `--no-plot`, any earlier plot.svg is gone before the new truth.csv is saved. Nothing else is removed.
- If making a test bed exits with 0, all three files were saved, or the two CSV files with `--no-plot`.
- A run with `--no-plot` never draws a plot or saves one.

Proved, about scoring:
- Every true peak and every found peak that was read is in exactly one row.
- No pair is further apart than the window, once the times and the window are rounded.
- A peak whose expected area is 0 is never paired. It and the unpaired late peaks are absent, and no others are. Working out the expected area, and which peaks are late, is only tested.
- If the input is refused, no report is printed. Noticing a link or a file that's cut short is only tested.
- A score opens the test bed's folder once, and reads the bed only through that open folder.
- Scoring changes no file. It only reads, and locks the folder while it does.

The compiler also checks that the code which makes the three files' contents and the report uses no clock, random source or other outside state, and that only one function writes files.

The proofs don't show that the formulas or a score's verdicts are right, that the numbers are read and written correctly, or that a valid run succeeds. These are only tested:
- That the peak's curve has the right shape and really has that area, and that the apex, the height and each of the three parts are right. They're compared with numerical integration, and both CSV files are compared with a textbook model on generated runs.
- That the baseline is smooth, follows the seed, and scales with the drift and stays within it.
- Reading the options and the compounds, the names of the files, and the text of the CSV files, including that each sample and each truth row gets one line.
- The plot. Its legend, marks, lines and shading are read back and compared with the CSV files. Up to 25 crowded peaks each keep a number that can be read.
- That the same options give the same bytes. All three files of one run are pinned by checksum.
- That signal.csv and truth.csv have the same bytes with `--no-plot` as without it. They're compared on generated runs, and on one of a million samples.
- That after a failed write, or two runs at once, a truth.csv is only ever beside its own signal and plot. This needs the folder's lock, as well as the order that's proved above.
- That if the folder is renamed, deleted or relinked at any moment, a run never changes the one that took its place, and a score reads one bed or refuses.
- That the list of compounds is never overwritten or removed, and that no file is replaced through a link.
- That a score's pairing is the best one, with ties broken by the rules. It's compared with a list of every possible pairing, for up to 7 peaks on each side.
- That late peaks are paired last, change no other true peak's row, and fail no table that passes without them.
- That a file that's cut short is refused, within the limit that's given above, and that a test bed as the program made it never is.
- That a score follows the `--window`, `--tolerance` and `--against` that you give.
- The rest of a score: reading its three files, rounding times, the errors, the verdicts, the order and text of the rows, and the exit codes. Reports are compared with a plain model on generated tables.
- That an exact table of the peaks passes with every error 0.00, and that the order of the found rows doesn't change the report.
- That a score never mixes two runs' files, and that 2,000 crowded peaks score within ten seconds.

Checked on every run:
- The options, the compounds and a score's input are in range. If not, they're refused as bad input.
- A peak's apex, height and parts of area aren't negative or NaN. That would be a bug, and stops the run before anything is saved.
