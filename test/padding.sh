#!/bin/sh
# Whatever a file may be padded with, a million of it changes no answer and takes little time.
# A reader that goes over such padding once needs about a second at most. One that goes back over
# it needs minutes.
set -eu

cat > spans <<END
line,span,bearing_deg,limit_c,diameter_mm,resistance_ohm_km,resistance_per_c,emissivity,absorptivity,still_cooling,wind_cooling,along_share
North,1-2,0,100,28.14,0.07143,0.00393,0.8,0.8,0.254,1.75,0.388
North,2-3,90,100,28.14,0.07143,0.00393,0.8,0.8,0.254,1.75,0.388
END
cat > weather <<END
line,span,hour,air_c,wind_m_s,wind_from_deg,sun_w_m2
North,1-2,2027-01-07T12:00:00Z,5,4,270,300.0
North,2-3,2027-01-07T12:00:00Z,5,4,270,300.0
END
cat > flows <<END
line,hour,planned_a
North,2027-01-07T12:00:00Z,1369.0
END
cat > expected <<END
line,hour,rating_a,weakest_span,spans_missing_weather,planned_a,overloaded
North,2027-01-07T12:00:00Z,1369,2-3,0,1369,no
END

# Pads each file in turn by an awk rule, which may change a line before it's printed. A third
# argument is the refusal that's expected in place of the report.
check() {
  for file in spans weather flows; do
    for plain in spans weather flows; do cp $plain $plain.csv; done
    awk 'function many(text,   i) { for (i = 0; i < 20; i++) text = text text; return text }
      '"$2"'
      { print }' $file > $file.csv
    code=0
    timeout 30 "$PROGRAM" spans.csv weather.csv --flows flows.csv --from 2027-01-07T12:00:00Z \
      --hours 1 --worst-air 40 --worst-wind 0.6 --worst-sun 1000 > out 2> err || code=$?
    if [ $# = 2 ]; then
      [ $code = 0 ] && cmp expected out
    else
      [ $code = 2 ] && [ ! -s out ] && echo "line-ratings: $file.csv:$3" | cmp - err
    fi || { echo "$file.csv with $1: exit code $code, where 124 is too slow: $(cat err)"; exit 1; }
  done
}

check "blank lines after the rows" 'END { printf "%s", many("\n") }'
check "blank lines among the rows" 'NR > 1 { $0 = many("\n") $0 }'
check "rows of commas" 'NR == 2 { row = $0; gsub(/[^,]/, "", row); $0 = many(row "\n") $0 }'
check "spaces around a cell" '{ $0 = many(" ") $0 many(" ") }'
check "zeros after a number" 'NR > 1 { $0 = $0 many("0") }'
check "unnamed columns" '{ $0 = $0 many(",") }'
check "line breaks in a note" '{ $0 = $0 ",\"note" many("\n") "\"" }' "1: a cell has a line break"
check "quotes in a note" '{ $0 = $0 ",\"note" many("\"\"") "\"" }'
check "blank lines before the header" 'NR == 1 { $0 = many("\n") $0 }'
check "blank CR LF lines before the header" 'NR == 1 { $0 = many("\r\n") $0 }'
check "rows of commas before the header" 'NR == 1 { $0 = many(",,\n") $0 }'
check "lines of one space" 'NR > 1 { $0 = many(" \n") $0 }'
check "wide blank rows" '{ $0 = many(", ") "\n" $0 }'
check "columns named by a space" '{ $0 = $0 many(", ") }'
