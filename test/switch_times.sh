#!/bin/sh
# Long delays mustn't slow a switch down, and nor must a long reverb that keeps its samples in a List.
# This needs optimized builds, which a .stet script isn't.

folder=$(mktemp -d) || exit 1
trap 'rm -r "$folder"' EXIT
stet build bench/switches.stet -o "$folder/switches" || exit 1
stet build bench/large_processor.stet -o "$folder/large_processor" || exit 1

status=0
"$folder/large_processor" || status=1

# A trial is short, and the other scripts share the cores, so one that fails is measured once more.
check() { "$folder/switches" "$@" || "$folder/switches" "$@" || status=1; }

check 48000 128 20
check 24000 24000 20

# From each of these lengths to each longer one and back, in consecutive blocks and with a gap.
lengths="0 128 200 500 900 2000 4800 47000 47999 48000"
for short in $lengths; do
  for long in $lengths; do
    [ "$short" -lt "$long" ] || continue
    for gap in 0 20; do check "$short" $((long - short)) "$gap"; done
  done
done

for means in output_pin track_pins moves; do
  for short in 0 128 24000 47872; do
    for gap in 0 20; do check "$short" $((48000 - short)) "$gap" "$means"; done
  done
done

exit $status
