#!/bin/sh
# Helpers have to share heavy processors, whichever tracks they're on. This needs an optimized build.

if [ "$(nproc || getconf _NPROCESSORS_ONLN)" -lt 4 ]; then
  echo "it needs four cores" > "$SKIP_FILE"
  exit 0
fi

folder=$(mktemp -d) || exit 1
trap 'rm -r "$folder"' EXIT
stet build bench/heavy_tracks.stet -o "$folder/heavy_tracks" && "$folder/heavy_tracks"
