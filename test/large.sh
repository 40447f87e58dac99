#!/bin/sh
# Runs the built program, with its real vector instructions, on 20,000 spans over three days.
# awk makes the input, and works out the expected report from the formulas in README.md.
set -eu

awk '
function below(n) { seed = seed * 16807 % 2147483647; return seed % n }
function larger(a, b) { return a > b ? a : b }

function milliamps(bearing, limit, air, wind, direction, sun,   rise, across, cooling, spare) {
  rise = larger(limit - air, 0)
  across = sin((direction - bearing) * pi / 180)
  across = larger(across, -across)
  cooling = larger(0.254 * rise ^ 1.25, 1.75 * (0.388 + 0.612 * across) * sqrt(wind) * rise)
  cooling += 0.8 * 5.670374419e-8 * pi * 0.02814 * ((limit + 273.15) ^ 4 - (air + 273.15) ^ 4)
  spare = larger(cooling - 0.8 * sun * 0.02814, 0)
  return int(1000 * sqrt(spare / (0.07143e-3 * (1 + 0.00393 * (limit - 20)))))
}

BEGIN {
  pi = atan2(0, -1)
  seed = 1
  print "line,span,bearing_deg,limit_c,diameter_mm,resistance_ohm_km,resistance_per_c," \
    "emissivity,absorptivity,still_cooling,wind_cooling,along_share" > "spans.csv"
  print "line,span,hour,air_c,wind_m_s,wind_from_deg,sun_w_m2" > "weather.csv"
  print "line,hour,planned_a" > "flows.csv"
  print "line,hour,rating_a,weakest_span,spans_missing_weather,planned_a,overloaded" > "expected"
  print "line,hour,span,rating_a,missing" > "expected_spans"

  for (line = 0; line < 400; line++) {
    for (span = 0; span < 50; span++) {
      bearings[span] = below(361)
      limits[span] = 60 + below(40)
      printf "L%d,S%d,%d,%d,28.14,0.07143,0.00393,0.8,0.8,0.254,1.75,0.388\n",
        line, span, bearings[span], limits[span] > "spans.csv"
    }

    for (hour = 0; hour < 72; hour++) {
      start = sprintf("2027-01-%02dT%02d:00:00Z", 7 + int(hour / 24), hour % 24)
      gaps = 0
      for (span = 0; span < 50; span++) {
        air = below(450) / 10 - 10; wind = below(120) / 10; direction = below(361); sun = below(1000)
        missing = ""
        if (below(500) == 0) {
          missing = "air_c wind_m_s wind_from_deg sun_w_m2"
          air = 40; wind = 0.6; direction = bearings[span]; sun = 1000
          gaps++
        } else {
          printf "L%d,S%d,%s,%.1f,%.1f,%d,%d\n",
            line, span, start, air, wind, direction, sun > "weather.csv"
        }

        rating = milliamps(bearings[span], limits[span], air, wind, direction, sun)
        printf "L%d,%s,S%d,%.3f,%s\n", line, start, span, rating / 1000, missing > "expected_spans"
        if (span == 0 || rating < lowest) { lowest = rating; weakest = span }
      }

      amps = int(lowest / 1000)
      flow = amps + below(2)
      printf "L%d,%s,%d\n", line, start, flow > "flows.csv"
      printf "L%d,%s,%d,S%d,%d,%d,%s\n",
        line, start, amps, weakest, gaps, flow, (flow > amps ? "yes" : "no") > "expected"
    }
  }
}'

# Rates the weather in a file, and checks the exit code. The report is of lines unless one is named.
rate() {
  code=0
  "$PROGRAM" spans.csv "$1" --flows flows.csv --from 2027-01-07T00:00:00Z --hours 72 \
    --worst-air 40 --worst-wind 0.6 --worst-sun 1000 --report "${3:-lines}" \
    > out 2> err || code=$?
  [ "$code" = "$2" ] || { echo "$1: expected exit code $2, but got $code: $(cat err)"; exit 1; }
}

# The rows go line by line, and are also tried hour by hour, span by span, and with CR LF.
sort_rows() { head -n 1 weather.csv; tail -n +2 weather.csv | LC_ALL=C sort -s -t , "$@"; }
sort_rows -k 3,3 > by_hour.csv
sort_rows -k 1.2,1n -k 2.2,2n > by_span.csv
awk '{ printf "%s\r\n", $0 }' by_span.csv > crlf.csv
for file in weather.csv by_hour.csv by_span.csv crlf.csv; do
  rate $file 1
  cmp expected out
  rate $file 1 spans
  cmp expected_spans out
done

# The overloads and the counts on standard error agree with the whole report's rows.
rate weather.csv 1 overloads
awk 'NR == 1 || /,yes$/' expected | cmp - out
awk -F , 'NR > 1 { flagged += $5 > 0; high += $7 == "yes" } END {
  printf "line-ratings: ratings with missing weather: %d of %d\n", flagged, NR - 1
  printf "line-ratings: flows that are too high: %d of %d\n", high, NR - 1
}' expected | cmp - err

# Quoted cells take the general reader, and a pipe arrives in short reads.
mkfifo quoted
sed 's/^[^,]*/"&"/' weather.csv > quoted &
rate quoted 1
wait
cmp expected out

# The spans and the flows may come from pipes too.
for file in spans flows; do
  mv $file.csv $file
  mkfifo $file.csv
  cat $file > $file.csv &
done
rate weather.csv 1
wait
cmp expected out
for file in spans flows; do mv $file $file.csv; done

# Each file is refused if its last two bytes are lost, whether or not it comes from a pipe.
for file in spans weather flows; do
  mv $file.csv whole
  head -c $(($(wc -c < whole) - 2)) whole > cut
  for source in file pipe; do
    if [ $source = file ]; then cp cut $file.csv; else mkfifo $file.csv; cat cut > $file.csv & fi
    rate weather.csv 2
    wait
    grep -qF "$file.csv:$(($(wc -l < whole))): there's no line break at the end" err
    [ ! -s out ]
    rm $file.csv
  done
  mv whole $file.csv
done

# The first row again, far from the first piece, is refused with its own line number.
repeated=$(sed -n 2p weather.csv)
echo "$repeated" >> weather.csv
rate weather.csv 2
grep -qF "weather.csv:$(($(wc -l < weather.csv))): this span already has a row" err
[ ! -s out ]
