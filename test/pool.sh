#!/bin/sh
# Pools a large page with the processor's real vector instructions. Pass a width and a height to try
# another size.
set -eu

"$PROGRAM" demo --out page --width "${1:-3001}" --height "${2:-1003}"
for radius in 1 8; do
  "$PROGRAM" enhance page --out found --pool "$radius" --verify > summary

  # Nothing depends on the number of cores.
  STET_CORES=1 "$PROGRAM" enhance page --out alone --pool "$radius" > summary
  diff -r found alone

  # No label or shade depends on --tile, which decides where the strips begin.
  for tile in 1 7 700 5000; do
    "$PROGRAM" enhance page --out tiled --pool "$radius" --tile "$tile" > summary
    cmp found/labels.tif tiled/labels.tif
    cmp found/enhanced.tif tiled/enhanced.tif
    rm -r tiled
  done

  rm -r found alone
done

rm -r page
