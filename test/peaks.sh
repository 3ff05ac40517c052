#!/bin/sh
# Packs a long scan and reads it in each way, with a process for each job. It fails if sections add
# more than 3 MB to a job's peak memory. The system keeps track of that, so a peak that comes and
# goes within one call is seen too.
set -eu

stet build bench/peak.stet -o tmp/peak > /dev/null
trap 'rm -f tmp/peak.rays' EXIT
status=0

compare() {
  turn=$1 length=$2
  set --
  for job in pack unpack range rescue; do
    peak=$(tmp/peak "$job" "$turn" none)
    set -- "$@" "$peak"
  done

  for job in pack unpack range rescue; do
    peak=$(tmp/peak "$job" "$turn" "$length")
    echo "$job, $turn views in a turn: $1 bytes without sections, and $peak in sections of $length"
    [ "$peak" -le $(($1 + 3000000)) ] || status=1
    shift
  done
}

compare 7200 7200
compare 3600 1900
exit $status
