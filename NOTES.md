# Notes

## Rules that must always hold
1. A line's rating is exactly the lowest of its spans' ratings, rounded down to whole amperes, and the span that's named is one with that lowest rating.
2. A span that carries its rating doesn't get hotter than its limit, by the formulas.
3. The SIMD heat balance agrees with the plain one, to within a millionth of a watt per metre.
4. Missing weather is replaced by the operator's worst-case values, and is always flagged. That includes a gap at any of a span's stations in service.
5. Every hour whose planned flow is above the line's rating is reported, in either direction of flow, and no other hour is.
6. The exit code and the count on standard error go by the same overloads as the report. Apart from help, a run only exits with 0 or 1 once it has written its whole report and all of its counts. With `--flows`, it has then checked at least one flow, and has said how many ratings had none to check, if any.
7. Input that's wrong or ambiguous is refused with its file and line, and no ratings are printed. That includes a file that's cut off anywhere but just after a line break.
8. Each line of a file that's accepted is one row, so no row is lost inside another.
9. Blank rows and unnamed columns never change a report or an exit code.
10. With `--stations`, a span's rating is exactly the lowest that any one of its stations in service gives it, so once it has one, adding another never raises it. A single station with a share of 1 and an offset of 0 gives the ratings and flags of the same weather written out span by span.
11. Listing stations as out of service leaves out just those, and never stops a run, so an empty list changes no answer. Such a station sets no rating, flags no span and is never named in a report. Its valid weather, or its lack of any, never changes a report or an exit code.

## Other rules

### Ratings and reports
- The formulas have the shape of IEEE 738's steady state, with the air's properties folded into coefficients that each span supplies. They aren't that standard.
- A run has one set of worst-case values. A grid with several climates takes a run for each.
- The values that the forecast gives are kept, even where they're worse than the worst case.
- The operator names the hours, so a forecast that stops early is flagged, and doesn't just shorten the report. A weather file with only a header rates everything in the worst case.
- Spans are compared to the milliampere. If several tie, the first in the spans file is named.
- A flow is compared with the rounded rating, so 900.1 A is too high for a line that's rated at 900 A.
- Lines are reported in the order that the spans file first names them, and hours are printed in UTC.

### The command line
- An option that's given twice is refused, so a run checks one file of flows.
- Help that isn't asked for alone is named in preference to any other mistake in the command line. After `--`, `-h` is a file's name.
- `--hours` can't run past the year 9999, and has no other limit, so a huge one runs out of memory.

### A file's form
- A missing last line break is refused even if that line is the header, is only spaces, or is for an hour that isn't being rated, and so is an empty file. If the file has another mistake too, either may be named.
- A CR with no LF after it is refused as a line break in a cell, even outside quotes. A quote that's never closed gets `a quote isn't closed`.
- A row's length has no limit, so a large weather file with a stray quote can run out of memory.
- A row that's below the header and just as wide is skipped if its named columns are blank, whatever its unnamed ones hold. Only in such a row do other spaces, such as no-break ones, count as blank. So an empty name in the list of stations that are out of service is only refused if another named column has something.
- A file with only blank rows is refused, as its header lacks a column.

### What the rows say
- Names are matched exactly, apart from spaces around them, and are printed as they were given.
- An unknown line or span is refused, and so is a second row for the same span, or the same line's flow, in an hour that's being rated.
- An hour has to be a whole number of hours from `--from`, to the microsecond. Finer digits are dropped.
- Weather and flows for hours that aren't being rated are skipped, but their names and numbers still have to be valid.
- Only a cell that's empty, or has just spaces and tabs, means missing weather. `NaN`, `NA` and `-999` are refused.
- The refusal of a run with no flow to check names the flows file and the first and last hours being rated, and no line. A mistake in a row is named in preference.

### Stations
- A weather row with an empty `station` is refused, and isn't skipped as a station that no span uses.
- A station's row of empty values counts as a row, so that station isn't among those with no weather. Its spans are still flagged.
- Air is checked against the offsets that some span really has, so a line's row that's replaced for all of its spans refuses no weather.
- If several spans have no station, the first in the order of the reports is named. That refusal has no line number.
