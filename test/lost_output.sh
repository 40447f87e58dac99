#!/bin/sh
# A report that can't be written exits with 3, however large it is, and even if a flow is too high.
# So does a run that can't write a count to standard error.
set -eu

[ -w /dev/full ] || { echo "there's no /dev/full" > "$SKIP_FILE"; exit 0; }

cat > spans.csv <<END
line,span,bearing_deg,limit_c,diameter_mm,resistance_ohm_km,resistance_per_c,emissivity,absorptivity,still_cooling,wind_cooling,along_share
North,1-2,0,100,28.14,0.07143,0.00393,0.8,0.8,0.254,1.75,0.388
North,2-3,90,100,28.14,0.07143,0.00393,0.8,0.8,0.254,1.75,0.388
South,1-2,45,75,28.14,0.07143,0.00393,0.8,0.8,0.254,1.75,0.388
END
echo "line,span,hour,air_c,wind_m_s,wind_from_deg,sun_w_m2" > weather.csv
printf 'line,hour,planned_a\nNorth,2027-01-07T00:00:00Z,9000\n' > flows.csv

# Prints a report for some hours, and saves the exit code.
rate() {
  code=0
  "$PROGRAM" spans.csv weather.csv --flows flows.csv --from 2027-01-07T00:00:00Z --hours "$2" \
    --worst-air 40 --worst-wind 0.6 --worst-sun 1000 --report "$1" 2> err || code=$?
  echo "$code" > code
}

expect_code() {
  [ "$(cat code)" = "$1" ] || { echo "$2: expected $1, but got $(cat code): $(cat err)"; exit 1; }
}

# The runtime stops a program that has lost 64 MB, and the long reports are over that.
for run in "lines 2" "overloads 2" "spans 2" "lines 1000000" "spans 400000"; do
  rate $run > /dev/full
  expect_code 3 "$run, to a full disk"
  echo 'line-ratings: the report is incomplete: "standard output": the disk is full' | cmp - err
done

# Output that's lost partway through counts too.
(trap '' XFSZ; ulimit -f 2000; rate spans 400000 > part)
expect_code 3 "a file that reaches its limit"
[ -s part ]

# A reader that has had enough isn't a failure to report, and a slow one loses nothing.
rate spans 400000 | head -n 1 > first
expect_code 141 "a reader that goes away"
[ ! -s err ]
rate spans 400000 | { sleep 3; wc -l > count; }
expect_code 1 "a slow reader"
[ $(cat count) = 1200001 ]

# Rates one hour with more arguments, and saves the report and the exit code.
rate_hour() {
  code=0
  "$PROGRAM" spans.csv "$@" --from 2027-01-07T00:00:00Z --hours 1 \
    --worst-air 40 --worst-wind 0.6 --worst-sun 1000 > out || code=$?
  echo "$code" > code
}

# Nothing else says that South's rating went unchecked.
printf 'line,hour,planned_a\nNorth,2027-01-07T00:00:00Z,1\n' > one_flow.csv
: > err
rate_hour weather.csv --flows one_flow.csv --report overloads 2> /dev/full
expect_code 3 "a lost count of unchecked ratings"

printf '%s,2027-01-07T00:00:00Z,5,4,270,300\n' North,1-2 North,2-3 South,1-2 \
  | cat weather.csv - > whole.csv
echo "South,2027-01-07T00:00:00Z,1" | cat one_flow.csv - > safe.csv
echo "South,2027-01-07T00:00:00Z,9000" | cat one_flow.csv - > high.csv
echo "South,2027-01-08T00:00:00Z,1" | cat safe.csv - > late.csv
printf 'line,span,station,wind_share,air_offset_c\nNorth,,Hill,1,0\nSouth,,Hill,1,0\n' > ties.csv
echo "South,,Port,1,0" >> ties.csv
echo "station,hour,air_c,wind_m_s,wind_from_deg,sun_w_m2" > hill.csv
echo "Hill,2027-01-07T00:00:00Z,5,4,270,300" >> hill.csv
printf 'station\nPort\n' > port.csv

# Descriptor 4 is a pipe whose reader has gone.
mkfifo pipe
: < pipe &
exec 4> pipe
wait

# Takes a run's usual exit code, the one that it has if standard error fails, and its arguments.
check_lost_errors() {
  usual=$1 lost=$2
  shift 2
  rate_hour "$@" 2> err
  expect_code "$usual" "$*"
  mv out report
  for way in full closed unread; do
    case $way in
      full) rate_hour "$@" 2> /dev/full ;;
      closed) rate_hour "$@" 2>&- ;;
      unread) rate_hour "$@" 2>&4 ;;
    esac
    expect_code "$lost" "$*, with standard error $way"
    cmp report out
  done
}

# Each count in turn, then a run with nothing to count, and two refusals.
check_lost_errors 0 3 hill.csv --stations ties.csv
check_lost_errors 0 3 hill.csv --stations ties.csv --out-of-service port.csv
check_lost_errors 0 3 weather.csv
check_lost_errors 0 3 whole.csv --flows late.csv
check_lost_errors 0 3 whole.csv --flows one_flow.csv
check_lost_errors 1 3 whole.csv --flows high.csv
check_lost_errors 0 0 whole.csv --flows safe.csv
check_lost_errors 2 2 absent.csv
check_lost_errors 2 2 whole.csv -h
