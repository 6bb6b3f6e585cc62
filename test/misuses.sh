#!/bin/sh
# Each of these mistakes has to end the program, and say why. A test in Stet can't try them all,
# since a panic under the engine's lock ends that too.

folder=$(mktemp -d) || exit 1
trap 'rm -r "$folder"' EXIT
stet build test/misuse.stet --dev -o "$folder/misuse" && "$folder/misuse" || exit 1

status=0
check() {
  "$folder/misuse" "$1" 2> "$folder/log"
  [ $? -eq 101 ] && grep -qF "$2" "$folder/log" && return
  echo "$1 didn't end the program with: $2" >&2
  status=1
}

check no_lookahead "limiter: require lookahead > 0"
check negative_ceiling "limiter: require ceiling >= 0"
check empty_echo "echo: require frames > 0"
check second_run "an engine's audio can only be run once"
check long_block "require @format.fits("
check missing_output "index 1, size 1"

exit $status
