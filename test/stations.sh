#!/bin/sh
# Runs the built program on 100,000 spans over 240 hours, each with four stations out of 10,000.
# Some lines are checked against runs without --stations, on weather that awk copies out for them.
set -eu

awk '
function below(n) { seed = seed * 16807 % 2147483647; return seed % n }
function or_gap(value) { return below(500) == 0 ? "" : value }

BEGIN {
  seed = 1
  header = "line,span,bearing_deg,limit_c,diameter_mm,resistance_ohm_km,resistance_per_c," \
    "emissivity,absorptivity,still_cooling,wind_cooling,along_share"
  print header > "spans.csv"
  print "line,span,station,wind_share,air_offset_c" > "stations.csv"
  print "station,hour,air_c,wind_m_s,wind_from_deg,sun_w_m2" > "weather.csv"

  for (span = 0; span < 100000; span++) {
    key = "L" int(span / 50) ",S" span % 50
    printf "%s,%d,%d,28.14,0.07143,0.00393,0.8,0.8,0.254,1.75,0.388\n",
      key, below(361), 60 + below(40) > "spans.csv"
    for (tie = 0; tie < 4; tie++) {
      printf "%s,W%d,%.2f,%.1f\n",
        key, 4 * below(2500) + tie, below(101) / 100, below(401) / 10 - 20 > "stations.csv"
    }
  }

  # W0 has no rows.
  for (hour = 0; hour < 240; hour++) {
    start = sprintf("2027-01-%02dT%02d:00:00Z", 7 + int(hour / 24), hour % 24)
    for (station = 1; station < 10000; station++) {
      if (below(500) == 0) continue
      printf "W%d,%s,%s,%s,%d,%d\n", station, start,
        or_gap(below(450) / 10 - 10), or_gap(below(120) / 10), below(361), below(1000) > "weather.csv"
    }
  }
}'

# A run needs a second or two.
rate() {
  timeout 60 "$PROGRAM" "$@" --from 2027-01-07T00:00:00Z --hours 240 \
    --worst-air 40 --worst-wind 0.6 --worst-sun 1000 2> err \
    || { echo "$*: exit code $?, where 124 is too slow: $(cat err)" >&2; exit 1; }
}

# L21 has spans in each of the first two blocks that the cores rate.
checked='^L(0|21|777|1999),'
{ head -n 1 spans.csv; grep -E "$checked" spans.csv; } > some_spans.csv
grep -E "$checked" stations.csv > some_ties

# copy0.csv has the weather from the first station of each span, and so on.
awk -F , '
function exact(number) { return sprintf("%.17g", number) }

BEGIN {
  for (tie = 0; tie < 4; tie++) {
    print "line,span,hour,air_c,wind_m_s,wind_from_deg,sun_w_m2" > ("copy" tie ".csv")
  }
}

NR == FNR { ties[$3, count[$3]++] = $0 "," (NR - 1) % 4; next }

$1 in count {
  for (i = 0; i < count[$1]; i++) {
    split(ties[$1, i], cell, ",")
    air = $3 == "" ? "" : exact($3 + cell[5])
    wind = $4 == "" ? "" : exact($4 * cell[4])
    print cell[1] "," cell[2] "," $2 "," air "," wind "," $5 "," $6 > ("copy" cell[6] ".csv")
  }
}' some_ties weather.csv
for tie in 0 1 2 3; do rate some_spans.csv copy$tie.csv --report spans > given$tie; done

paste -d , given0 given1 given2 given3 | awk -F , '
BEGIN { split("air_c wind_m_s wind_from_deg sun_w_m2", column, " ") }
NR == FNR { station[$1, $2, (NR - 1) % 4] = $3; next }

FNR > 1 {
  lowest = 0
  for (tie = 1; tie < 4; tie++) if ($(5 * tie + 4) < $(5 * lowest + 4)) lowest = tie
  amps = $(5 * lowest + 4)
  missing = ""
  for (i = 1; i <= 4; i++) if (index($5 $10 $15 $20, column[i])) missing = missing " " column[i]
  print $1 "," $2 "," $3 "," amps "," substr(missing, 2) "," station[$1, $3, lowest] > "expected_spans"

  if ($3 == "S0") gaps = 0
  gaps += missing != ""
  if ($3 == "S0" || amps < least) { least = amps; weakest = $3; named = station[$1, $3, lowest] }
  if ($3 == "S49") print $1 "," $2 "," int(least) "," weakest "," gaps ",,," named > "expected_lines"
}' some_ties -

for report in lines spans; do
  rate spans.csv weather.csv --stations stations.csv --report $report | grep -E "$checked" > out
  cmp expected_$report out
  [ "$(head -n 1 err)" = "line-ratings: stations with no weather: 1 of 10000" ]
done

# Both files may come from pipes.
for file in stations weather; do
  mkfifo $file
  cat $file.csv > $file &
done
rate spans.csv weather --stations stations > out
wait
grep -E "$checked" out | cmp expected_lines -

# With half of the stations out of service, the report is that of a stations file without them. In
# that file, a span with none left is tied to Nowhere, which has no weather.
awk 'BEGIN { print "station"; for (station = 0; station < 5000; station++) print "W" station }' > out.csv
awk -F , '
NR == 1 { print; next }
substr($3, 2) + 0 >= 5000 { print; kept++ }
NR % 4 == 1 { if (!kept) print $1 "," $2 ",Nowhere,1,0"; kept = 0 }' stations.csv > edited.csv
rate spans.csv weather.csv --stations edited.csv > edited_lines
grep -q ',Nowhere$' edited_lines
rate spans.csv weather.csv --stations stations.csv --out-of-service out.csv > out
sed 's/,Nowhere$/,/' edited_lines | cmp - out
[ "$(head -n 1 err)" = "line-ratings: stations out of service: 5000 of 10000" ]
