#!/bin/sh
# Tests the output and exit codes of the built program, $PROGRAM. It runs in an empty folder.
set -eu

# Runs a command, saves what it prints in the files out and err, and checks its exit code.
expect_exit() {
  expected_code=$1
  shift
  code=0
  "$@" > out 2> err || code=$?
  if [ "$code" != "$expected_code" ]; then
    echo "$*: expected exit code $expected_code, but got $code: $(cat err)"
    exit 1
  fi
}

expect_text() {
  grep -qF -- "$2" "$1" || { echo "expected '$2' in $1, but got: $(cat "$1")"; exit 1; }
}

# A faster program has to write the same bytes, so the results' checksums are kept here.
expect_results() {
  sum=$(cat "$1"/* | cksum)
  [ "$sum" = "$2" ] || { echo "expected the checksum $2 for $1, but got $sum"; exit 1; }
}

# The example in README.md.
expect_exit 0 "$PROGRAM" demo --out page
cksum page/* > before
expect_exit 0 "$PROGRAM" enhance page --out found
expect_text out 'hidden by glare'
cmp out found/summary.txt
expect_results found '2783749442 1907240'

# The lower two thirds of that page have no glare, so leaving glare out changes none of their bytes.
expect_exit 0 "$PROGRAM" demo --out sound --height 440
for photograph in sound/*.tif; do
  { head -c 256 "$photograph"; tail -c $((2 * 960 * 440)) "page/${photograph#sound/}"; } > lower
  mv lower "$photograph"
done

awk '!/^#/ && ($3 -= 220) >= 0' page/samples.txt > sound/samples.txt
expect_exit 0 "$PROGRAM" enhance sound --out clear
expect_results clear '1371089352 1273513'
expect_exit 0 "$PROGRAM" enhance sound --out pooled --pool 2
expect_results pooled '3152240688 1273685'

# Every option, on a page of an awkward size, with squares from one pixel to more than the page.
expect_exit 0 "$PROGRAM" demo --out other --width 333 --height 517
expect_tiled() {
  expect_exit 0 "$PROGRAM" enhance other --out "tiled$1" --tile "$1" \
    --learn-from page --glare 1.2 --clip 50000
  expect_results "tiled$1" "$2"
}

expect_tiled 1 '1196955327 590224'
expect_tiled 7 '1008889920 525586'
expect_tiled 100 '1819816541 522628'
expect_tiled 5000 '3608191041 522576'

# The lab's files are untouched, even when they're named as the place to write.
expect_exit 3 "$PROGRAM" enhance page --out page
expect_exit 3 "$PROGRAM" enhance page --out page/365nm.tif
cksum page/* | cmp - before

# The results don't depend on the number of cores.
expect_exit 0 env STET_CORES=1 "$PROGRAM" enhance page --out alone
diff -r found alone

expect_exit 2 "$PROGRAM" enhance missing --out nothing
expect_text err 'no such file or folder'
test ! -e nothing

expect_exit 0 "$PROGRAM" --help
expect_text out usage
