#!/bin/sh
# Tries --replace on a real disk, with real links, under the limits in package.stet.
set -eu

# Expects exit code 3, no output, a message that names --out, and no change to the folder lab.
expect_refused() {
  out=$1
  shift
  ls -AilR lab > before
  code=0
  "$PROGRAM" enhance "$@" --out "$out" --replace > printed 2> err || code=$?
  if [ "$code" != 3 ] || [ -s printed ] || ! grep -qF -- "undertext: $out: " err; then
    echo "$* --out $out: expected a refusal, but got exit code $code: $(cat printed err)"
    exit 1
  fi

  ls -AilR lab | diff before -
}

mkdir lab
"$PROGRAM" demo --out lab/page --width 333 --height 217
"$PROGRAM" demo --out lab/other --width 200 --height 200
cksum lab/page/* lab/other/* > sums

# All that was in the folder goes, but not what its links lead to.
"$PROGRAM" enhance lab/other --out lab/found --replace > printed
mkdir lab/found/notes
touch lab/found/notes/stale lab/found/.hidden
ln -s ../page lab/found/page
ln lab/page/365nm.tif lab/found/365nm.old
"$PROGRAM" enhance lab/page --out lab/found --pool 1 --replace > printed
"$PROGRAM" enhance lab/page --out new --pool 1 | cmp - printed
diff -r new lab/found
[ "$(ls -A lab | paste -s -d ' ')" = 'found other page' ]

# Only a folder is replaced.
ln -s found lab/link
ln -s nowhere lab/dangling
for out in lab/link lab/link/ lab/link/. lab/dangling lab/page/365nm.tif; do
  expect_refused "$out" lab/page
done

# The lab's files are never removed, however the folder that holds them is named.
ln -s lab alias
for out in lab/page lab/page/ "$PWD/lab/page" lab/found/../page alias/page lab .; do
  expect_refused "$out" lab/page
  expect_refused "$out" lab/other --learn-from alias/page
done

# Nor are those of a page that the run doesn't read, or a link that's named as one of them.
expect_refused lab/other lab/page
ln -s nowhere lab/found/samples.txt
expect_refused lab/found lab/page

mkdir lab/page/raw
mv lab/page/530nm.tif lab/page/raw
ln -s raw/530nm.tif lab/page/530nm.tif
expect_refused lab/page/raw lab/page

cksum lab/page/*.* lab/other/* | cmp - sums
