# Reviews

## 2027-01-07, at 626e7b7
One small bug, which refuses a file and never gives a wrong rating. Below, `OPTIONS` is

    --from 2027-01-08T12:00:00Z --hours 2 --worst-air 35 --worst-wind 0.6 --worst-sun 1000

### Bug: some blank rows are refused
- **Input.** `example/spans.csv example/weather.csv --flows flows.csv OPTIONS`, where flows.csv is example/flows.csv with one of these added:
  1. `,,` above the header, which is how a spreadsheet saves an empty first row.
  2. A last line that has one space.
  3. `,` after the header.
- **The right answer.** README.md's first report, and exit code 1. NOTES.md says "In every file, a row whose cells are all blank is skipped", and "Blank lines at the end are fine". The same file with `,,` after the header does give that report.
- **What the program did.** It printed no report, and exited with 2. For the first it said `flows.csv:1: the header has no column named line`, though the header has one. For the others it said `a row has a different number of cells than the header`, at lines 5 and 2. The spans file is refused in the same ways, and so is an out-of-service list with a line of one space above its header.

### For the owner to decide
Each of these was seen, and could fairly be what's wanted. The worst is first.

1. **With `--stations`, a span that's lost from the spans file can hide an overload, with no warning.** README.md names this gap. The ticket accepts it for the stations file, and doesn't mention the spans file. Take Coast's three spans from example/spans.csv, the one stations row `Coast,,Harbour,1,0`, example/station_weather.csv, and a flow of 1800 A, for 12:00 alone. That gives 1488 A, `yes` and exit code 1. Cut off the last span's row, and it's 2066 A, `no` and 0, with nothing on standard error.
2. **Ditto marks swallow rows, even in a column that's ignored.** Add a `note` column to those three spans, with `new wire` for the first and a lone `"` for each of the others. CSV takes everything between the two marks as one cell, so the third span is lost, and again it's 2066 A, `no` and 0, with no warning. Flows and stations that are out of service are lost in the same way. Should a cell that runs over several lines be refused, or counted?
3. **Taking a sheltered span's station out of service can raise its rating, with no flag.** Give Coast's T1-T2 two stations with the weather `4,6,270,250`: one with a share of 1, and one with a share of 0.1 and an offset of 5. A flow of 1800 A is too high for its 1345 A. List the second station, and it's 2213 A, `no` and 0, with only the count of stations out of service. The ticket asks for this, but the shelter goes with the station, and README.md doesn't warn of that.
4. **So can taking out its last station,** which is NOTES.md's open question. With a share of 0.2, an offset of 10 and the weather `34,0.5,0,1000`, that span gets 755 A. With the station listed it gets the worst case's 838 A, so a flow of 800 A passes and the exit code is 0. It's flagged, and README.md's advice on the worst case covers it.
5. **A no-break space after a line's name makes a second line that looks the same.** With it on one row of the spans file, and no weather rows, the line's flow of 600 A was checked against 838 A and passed, while that row's span was rated at 341 A. The only signs are the extra row and the count of ratings with no planned flow.
6. **Warnings that can't be written are lost.** With `2>/dev/full`, a run that leaves a line's flow unchecked still exits with 0.
7. **A broken station can stop a run while it's listed.** Its `-999` is refused, even in an hour that isn't rated. The ticket asks for this, but a station that's down is the likeliest to send such a value.

A stations file that's cut between rows also raises a rating unnoticed: without the example's last row, Valley goes from 904 A to 1036 A at 12:00. The ticket has settled that.

### Tried, with nothing wrong
- About 7,500 generated runs against a separate model written from README.md, comparing the rows of all three reports, standard error and the exit code. They had stations in and out of service, equal ratings, flows at and just over a rating, the ends of the ranges, odd and long names, mixed line ends and time zones, rows in any order, pipes, and planted mistakes, whose lines were checked. Three runs differed, where a span's rating fell on a whole ampere and the program's was a milliampere lower.
- Odd numbers and times in both the quick and the general readers, bare CRs, a file given twice over, the wrong file for an option, a link, a named pipe, the report piped back in, and a closed or full output.
- A weather file of 8.8 million rows that was changed while it was being read. Replaced by a rename, it gave the old file's answer. Cut short or overwritten, it was refused.
- 100,000 spans over 240 hours with none, half and all of 10,000 stations listed, 100,000 stations, one line of 100,000 spans with 100 stations for a day, and a year of hours. Each took about 2 s or less. A million hours also ran.

## 2027-01-07, a second review, at f89dd2d
One more small bug, which also refuses a file and never gives a wrong rating. The bug above is still there. `OPTIONS` is as above, and the run is `example/spans.csv example/weather.csv --flows example/flows.csv OPTIONS`, with the changes that are given.

### Bug: two unnamed columns are refused if each has a space
- **Input.** Add `, , ` (a comma and a space, twice) to the end of every line of the flows file, including its header.
- **The right answer.** README.md's first report, and exit code 1, since README.md says that "other columns are ignored". Adding `,,` does give that report, and so does a space after every comma when just one column is unnamed.
- **What the program did.** It printed no report, and exited with 2, saying `flows.csv:1: two columns have the same name`. Neither has a name. The spans file is refused in the same way.

### For the owner to decide
Each of these was seen, and could fairly be what's wanted. The worst is first.

1. **A missing wind speed is still credited with the forecast's crosswind, which can pass an overload.** Give Coast's T1-T2 the weather `6,0,90,320` at 13:00, a calm. The line gets 1133 A, its flow of 1300 A is too high, and the exit code is 1. Empty the speed alone, and it's 1359 A, `no` and 0. Empty the direction too, and it's 1133 A again. The gap is flagged, and NOTES.md says that only missing values are replaced. But `--worst-wind` isn't then paired with `--worst-angle`, and README.md doesn't advise choosing it for a wind across the span.
2. **`-h 2`, as a slip for `--hours 2`, prints the help and exits with 0,** though the plan has an overload. That's usual for help, but scripts take 0 to mean safe, and NOTES.md's rule 9 makes no exception for it.
3. **A row that's off the hour stops the run, even for a station that's unused or out of service.** With the example's stations, add `Summit,2027-01-09T12:20:00Z,-3,14,280,380` to example/station_weather.csv. No span uses Summit, and that day isn't rated, but the run exits with 2. So one station that reports at twenty past makes a shared feed unusable.
4. **A time without seconds is refused.** A flow for `2027-01-08T12:00Z` gets `must be a date and time`, and so does that `--from`. README.md only asks for `Z` or an offset.
5. **A row of `""` in a one-column list of stations that are out of service is skipped,** with no warning. The ticket says that an empty name is refused, and NOTES.md takes this for a blank row.
6. **Names that look like formulas are printed as they are.** A line named `=1+1` begins its rows with that text. It matters if names come from outsiders, and reports are opened in a spreadsheet.

### Tried, with nothing wrong
- 500 generated grids, mostly with weather files of several pieces, against a new model written from README.md. All three reports and their exit codes matched exactly, on one, three and four cores, and in 316 runs under Valgrind, which has no AVX-512. They had up to 66,000 spans or 40,000 hours, names and times near 64 bytes together, offsets and row orders that change partway, padded numbers, up to 95% of rows absent, very large ratings, stations in and out of service, and quoted notes that hold thousands of lines that look like rows.
- 12,000 small files with one or two random edits. Each gave the same report or refusal when a blank last line was added, which sends it to the general reader. None crashed.
- SIGINT, SIGTERM and SIGHUP while reading and writing, and limits on file size, open files, stack and memory. No incomplete report exited with 0 or 1. Named pipes that paused for 70 s, a non-blocking output, a socket, and stopping and resuming all gave the whole report.
- Every cell quoted, byte-order marks, `null` and its like, a column repeated with spaces or quotes, a cell of 80 MB, 100,000 columns, and the first and last years.
- A weather file of 4.5 GB, where a repeated last row was named at line 90,000,002. Also a million lines, 24 million flows, a million unused grid points, and 200 stations for each of 100,000 spans. Each took under 4 s.
