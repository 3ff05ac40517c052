#!/bin/sh
# Runs every check of memory. Each has a process of its own, so that it can't reuse memory that
# another has freed.
set -eu

stet build test/memory/gauged.stet -o tmp/gauged > /dev/null
stet build test/memory/peak.stet -o tmp/peak > /dev/null
trap 'rm -f tmp/peak-*.rays' EXIT
status=0

for check in half-turn growth; do
  tmp/gauged $check stream || status=1
  tmp/gauged $check sections || status=1
done

# Fails if sections add more than 3 MB to the peak of packing, or of any way of reading.
compare_peaks() {
  turn=$1 length=$2
  for job in pack unpack range rescue; do
    without=$(tmp/peak $job "$turn" none)
    with=$(tmp/peak $job "$turn" "$length")
    echo "$job, $turn views in a turn: $without bytes without sections, $with in sections of $length"
    [ "$with" -le $((without + 3000000)) ] || status=1
  done
}

compare_peaks 7200 7200
compare_peaks 3600 1900
exit $status
