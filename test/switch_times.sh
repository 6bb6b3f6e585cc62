#!/bin/sh
# Long delays mustn't slow a switch down. This needs an optimized build, which a .stet script isn't.

folder=$(mktemp -d) || exit 1
trap 'rm -r "$folder"' EXIT
stet build bench/switches.stet -o "$folder/switches" || exit 1

status=0
"$folder/switches" 48000 128 20 || status=1
"$folder/switches" 24000 24000 20 || status=1
exit $status
