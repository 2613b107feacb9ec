# Synthetic chromatogram test beds

This program helps you test chromatography software, such as its baseline correction and its splitting of overlapped peaks. You list some compounds, and it makes a *test bed*, which is a folder with a recording, a plot and a table of the correct peak areas. The peaks tail off and sit on a slowly drifting baseline, and each true area includes the tail that runs past the end of the recording. The program can then score the peaks that your software finds.

## An example
From the top of this project, build the program, and make a ten-minute recording of seven compounds in coffee:

    stet build
    tmp/main examples/coffee.csv --out tmp/bed --length 600 --rate 10 --drift 8 --seed 7

Open tmp/bed/plot.svg to see the recording. You would now give tmp/bed/signal.csv to your software, and have it list the peaks that it finds. The file examples/coffee_found.csv is such a list, so score that:

    tmp/main score tmp/bed examples/coffee_found.csv

It prints this report, whose last line goes to standard error:

    id,name,apex_time,found_time,expected_area,found_area,error_percent,verdict
    1,trigonelline,49.154826486260575,49.2,260,260,0.00,ok
    2,theobromine,134.79188368292287,134.8,420,377,-10.24,off
    3,theophylline,151.15793608833164,150.8,300,343,14.33,off
    4,chlorogenic acid,259.29978303071226,259.3,900,1110,23.33,off
    5,caffeic acid,275.81536387552126,,210,,,merged
    6,caffeine,395.5317351484585,395.5,1300,1300,0.00,ok
    7,ferulic acid,565.4661723573142,565.5,1100,749.2,-31.89,off
    2 ok, 4 off, 1 merged, 0 missed, 0 extra, 0 absent

It exits with 3, because this list doesn't pass. It splits peaks 2 and 3 in the wrong place, takes 4 and 5 for one peak, and loses the tail of 7.

## Making a test bed
The one argument is a CSV file of compounds, like this:

    name,retention,width,tailing,amount
    caffeine,390,5,12,1300

Each peak is an exponentially modified Gaussian. `retention` is the Gaussian's center and `width` its standard deviation. `tailing` is the time constant of the tail, or 0 for none. All three are in seconds, and a tailing peak's apex comes after its retention time. `amount` is the area, in signal units × seconds.

| Option | Meaning |
|-|-|
| `--out`, `-o` | The folder to write to, which you have to give. It's made if it's missing, and an earlier run's files are replaced. |
| `--length` | The run length in seconds, which you have to give. |
| `--rate` | The samples per second, which you have to give. The length times the rate has to be a whole number. |
| `--drift` | How far the baseline may wander from 0, in signal units. It's 1 by default, and 0 is flat. |
| `--seed` | The number that chooses the baseline's course. It's 0 by default. |
| `--no-plot` | This takes no value. The plot isn't drawn, which saves about half of the time, and any earlier plot.svg is removed from the folder. The other two files are the same as without it. |

The folder gets these files:
- **signal.csv** has `time`, `signal`, and the true `baseline` that's part of that signal.
- **truth.csv** has `id`, `name`, `apex_time`, `height` and `true_area`. The apex and the height are those of the peak by itself, above the baseline, so the summed signal may peak a little to one side, and has no maximum at all for a shoulder. `area_before`, `area_inside` and `area_after` divide the true area at the first and last samples.
- **plot.svg** shows the signal, the baseline, each peak shaded and numbered with its id, and the start of any tail past the end. It's left out with `--no-plot`.

Each area is an integral of the peak's curve, and not a sum of samples. If a peak's width is less than the time between samples, they can add up to several times its true area. Such a peak gets a warning on standard error, and the files are still written.

The program exits with 2 for a bad option or list of compounds, and with 1 if it can't write the output. Input that isn't UTF-8 is refused, here and in a score.

## Scoring
The first argument after `score` is a test bed's folder. The second is a CSV of the peaks that your software found, with the columns `apex_time` and `area`, and maybe both `start` and `end`.

| Option | Meaning |
|-|-|
| `--window` | How far apart a true apex and a found one may be, in seconds. It's 2 by default. |
| `--tolerance` | How far a found area may be from the expected one, in percent. It's 5 by default. |
| `--against` | `whole`, the default, expects the true area. `inside` expects the area inside the recording. |

Peaks are paired by apex time, to the millisecond. No peak is in two pairs, and a later true peak always gets a later found peak. The pairing with the most pairs is taken, and then the one with the least total of time differences. **Time alone can confuse peaks that nearly coincide:** if your software puts two of them in the other order, or misses one, an area may be compared with its neighbor's.

A true peak is *late* if its apex is after the last sample and its expected area isn't 0. Your software may report it or leave it out. The other peaks are paired first. The late ones are then paired by the same rules, with the found peaks after the last one that was paired, or with all of them if none was.

The report is CSV, on standard output. Each true peak has a row, in id order, and the extras follow.

| Verdict | Meaning |
|-|-|
| `ok` | A pair whose error, 100 × (found − expected) ÷ expected to two decimals, is within the tolerance. |
| `off` | Any other pair. |
| `merged` | An unpaired true peak that isn't absent, and whose apex is from some found peak's start to its end, inclusive. |
| `missed` | Any other unpaired true peak that isn't absent. |
| `extra` | An unpaired found peak. |
| `absent` | A true peak whose expected area is 0, which is never paired, or an unpaired late peak. |

Standard error gets the count of each verdict. The program exits with 0 if every row is ok or absent, and with 3 if not. It exits with 2 for a bad option, test bed or table of found peaks, and with 1 if it can't write the report.

A test bed is refused if signal.csv or truth.csv is a symbolic link, wherever it points, or is cut short. A file counts as cut short if it doesn't end with a line end, which the found table doesn't need. So does signal.csv if it ends before the apex of a peak whose `area_inside` is over 51% of its true area. **Other damage may go unnoticed,** such as whole rows lost from truth.csv, or samples lost from the middle. Only the header and the last sample of signal.csv are read.

## What's proved, and what's tested
In short, the bookkeeping is proved, and the formulas and the text of the files are only tested. `stet prove` checks the proofs, and `stet test --scripts` runs the tests.

These things are proved for every input:
- **The files describe one recording.** The signal, the plot and the truth table are all made from the compounds and the options that you give. There are exactly length × rate samples, and sample i is at i ÷ rate, apart from rounding. Each is the baseline plus every listed peak, and nothing else.
- **A true area is the whole peak's.** It's the compound's amount, and is never less than `area_inside`. Its three parts add up to it, to within 1e-14 of it plus 1e-30. Each compound has one truth row, and the rows are sorted by apex time and numbered from 1.
- **The truth table is saved last.** A run works in the one folder that it opened. It removes the earlier truth.csv first, and saves the new one only once the other files are on the disk. If it exits with 0, it has saved them all. With `--no-plot` it never draws a plot, and an earlier plot.svg is the only other file that it removes.
- **A score loses no peak.** Every true peak and every found peak that was read is in exactly one row, and no pair is further apart than the window, once the times and the window are rounded. The absent peaks are just those whose expected area is 0, and the unpaired late ones.
- **A score changes no file.** It reads the bed through one open folder, and prints no report if it refuses its input.

These things are only tested:
- **The formulas** for a peak's shape, apex, height and three parts of area are compared with numerical integration and with a textbook model. The baseline is tested to be smooth, to follow the seed and to stay within the drift.
- **The text** of the options, the CSV files and the report is tested on examples and on generated input. The plot is read back and compared with the CSV files. That the same options give the same bytes is tested too, as is that `--no-plot` doesn't change the CSV files.
- **The choices in a score** are compared with a plain model that tries every possible pairing of small tables. That covers the expected areas, the rounding of times, which peaks are late, the best pairing, the errors and the verdicts.
- **Accidents** are simulated, including failed writes, two commands at once, a folder that's replaced, links, and files that are cut short. The tests check that two runs' files are never mixed, and that your list of compounds is never overwritten.
- **Good input is accepted,** which no proof says. The built program is also run on a million samples, and has to score 2,000 crowded peaks within ten seconds.

Two things are checked on every run. Input that's out of range is refused, and an apex, a height or a part of an area that's negative or NaN would stop the run before anything is saved.
