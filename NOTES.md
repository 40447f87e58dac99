# Notes

## Open questions
None.

## Rules that must always hold
1. A line's rating is exactly the lowest of its spans' ratings, rounded down to whole amperes, and the span that's named is one with that lowest rating.
2. A span that carries its rating doesn't get hotter than its limit, by the formulas.
3. The SIMD heat balance agrees with the plain one, to within a millionth of a watt per metre.
4. Missing weather is replaced by the operator's worst-case values, and is always flagged.
5. Every hour whose planned flow is above the line's rating is reported, in either direction of flow, and no other hour is.
6. Input that's wrong or ambiguous is refused with its file and line, and no ratings are printed.
7. The exit code and the count on standard error go by the same overloads as the report, and a report that's incomplete never exits with 0 or 1.
8. A file that's cut off anywhere but just after a line break never gives a rating.
9. With `--flows`, a run that exits with 0 has checked at least one flow, and has written all of its counts, including how many ratings had none to check, if any.
10. With `--stations`, a span's rating is exactly the lowest that any one of its stations in service gives it, so once it has one, adding another never raises it.
11. A gap at any of a span's stations in service is always flagged.
12. With one station for each span, shares of 1 and offsets of 0, ratings and flags are those of the same weather written out span by span.
13. A station that's out of service sets no rating, flags no span and is never named in a report. Its valid weather, or its lack of any, never changes a report or an exit code.
14. Taking a station out of service never stops a run.
15. With no station listed as out of service, every answer is as it is without `--out-of-service`.
16. Each line of a file that's accepted is one row, so no row is lost inside another.
17. Blank rows and unnamed columns never change a report or an exit code.

## Other rules
- The formulas have the shape of IEEE 738's steady state, with the air's properties folded into coefficients that each span supplies. They aren't that standard.
- A run has one set of worst-case values. A grid with several climates takes a run for each.
- Only the missing values of a row are replaced. Those that the forecast gives are kept, even where they're worse than the worst case.
- The operator names the hours, so a forecast that stops early is flagged, and doesn't just shorten the report.
- Neither `--hours` nor a row's length has a limit. A huge `--hours` runs out of memory, and so can a large weather file with a stray quote.
- Spans are compared to the milliampere. If several tie, the first in the spans file is named.
- Lines are reported in the order that the spans file first names them, and hours are printed in UTC.
- A flow is compared with the rounded rating, so 900.1 A is too high for a line that's rated at 900 A.
- A line with no planned flow for an hour has empty `planned_a` and `overloaded` cells.
- Weather and flows for hours that aren't being rated are skipped, but their names and numbers still have to be valid. Skipped flows are counted on standard error.
- An hour has to be a whole number of hours from `--from`, to the microsecond. Finer digits are dropped.
- An unknown line or span is refused, and so is a second row for the same span, or the same line's flow, in an hour that's being rated.
- A missing last line break is refused even if that line is the header, is only spaces, or is for an hour that isn't being rated, and so is an empty file. If the file has another mistake too, either may be named.
- A CR with no LF after it is refused as a line break in a cell, even outside quotes. A quote that's never closed gets `a quote isn't closed`.
- The refusal of a run with no flow to check names the flows file and the first and last hours being rated, and no line. A mistake in a row is named in preference.
- A header that has a column twice is refused, and so is an option that's given twice. A run checks one file of flows.
- Help that isn't asked for alone is named in preference to any other mistake in the command line. After `--`, `-h` is a file's name.
- Only a cell that's empty, or has just spaces and tabs, means missing weather. `NaN`, `NA` and `-999` are refused.
- Missing weather doesn't change the exit code. A weather file with only a header rates everything in the worst case.
- Names are matched exactly, apart from spaces around them, and are printed as they were given.
- With `--stations`, a weather row with an empty `station` is refused, and isn't skipped as a station that no span uses.
- A station's row of empty values counts as a row, so that station isn't among those with no weather. Its spans are still flagged.
- Air is checked against the offsets that some span really has, so a line's row that's replaced for all of its spans refuses no weather.
- If several spans have no station, the first in the order of the reports is named. That refusal has no line number.
- A file with only blank rows is refused, as its header lacks a column. A row of other spaces than README.md's, such as no-break ones, is only skipped if it's below the header and just as wide.
- A row that's blank apart from its unnamed columns is skipped, by rule 17. So in the file of stations that are out of service, an empty name is refused when its row has something in another named column.
