# Notes

## Open questions
SPEC.md is a short brief. These are the choices that its owner might make otherwise.
- **Should `--hours` or a row's length have a limit?** Neither has, since any limit would refuse some valid run. A huge `--hours` runs out of memory. So can a large weather file with a stray quote, which makes the rest of it one row. Either then exits with 102 and prints no ratings, but doesn't say what was wrong.
- **Is a microsecond fine enough for hours?** Finer digits are dropped, so 12:00:00.0000001Z is taken for 12:00. That can't move a row to another hour. The alternative is to refuse it.
- **Which formulas?** It asks for simple ones with supplied coefficients. These have the shape of IEEE 738's steady state, with the air's properties folded into coefficients that each span supplies. They aren't that standard.
- **Is one worst case enough?** The operator gives one set of worst-case values for a run. A grid with several climates takes a run for each.
- **What if part of a span's weather is missing?** Only the missing values are replaced. Those that the forecast gives are kept, even where they're worse than the worst case.
- **Which hours are rated?** The operator names them, so that a forecast that stops early is flagged, and doesn't just shorten the report.

## Rules that must always hold
1. A line's rating is exactly the lowest of its spans' ratings, rounded down to whole amperes, and the span that's named is one with that lowest rating.
2. A span that carries its rating doesn't get hotter than its limit, by the formulas.
3. The SIMD heat balance agrees with the plain one, to within a millionth of a watt per metre.
4. Missing weather is replaced by the operator's worst-case values, and is always flagged.
5. Every hour whose planned flow is above the line's rating is reported, in either direction of flow, and no other hour is.
6. Input that's wrong or ambiguous is refused with its file and line, and no ratings are printed.
7. The exit code and the count on standard error go by the same overloads as the report, and a report that's incomplete never exits with 0 or 1.
8. A file that's cut off anywhere but just after a line break never gives a rating.
9. With `--flows`, a run that exits with 0 has checked at least one flow, and has said how many ratings had none to check, if any.

## Other rules
- Spans are compared to the milliampere. If several tie, the first in the spans file is named.
- Lines are reported in the order that the spans file first names them, and hours are printed in UTC.
- A flow is compared with the rounded rating, so 900.1 A is too high for a line that's rated at 900 A.
- A line with no planned flow for an hour has empty `planned_a` and `overloaded` cells.
- Weather and flows for hours that aren't being rated are skipped, but their names and numbers still have to be valid. Skipped flows are counted on standard error.
- An hour has to be a whole number of hours from `--from`, to the microsecond.
- An unknown line or span is refused, and so is a second row for the same span, or the same line's flow, in an hour that's being rated.
- A header that has a column twice is refused, and so is an option that's given twice. A run checks one file of flows.
- Only a cell that's empty, or has just spaces and tabs, means missing weather. `NaN`, `NA` and `-999` are refused.
- Missing weather doesn't change the exit code. A weather file with only a header rates everything in the worst case.
- Names are matched exactly, apart from spaces around them, and are printed as they were given.
