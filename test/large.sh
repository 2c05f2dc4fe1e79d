#!/bin/sh
# Holds the processor's real vector instructions to the plain version, at every pixel of a large
# page. Pass a width and a height to try another size. It takes 33 bytes of disk for each pixel.
set -eu

width=${1:-3001}
height=${2:-2003}
"$PROGRAM" demo --out page --width "$width" --height "$height"
"$PROGRAM" enhance page --out found --verify > summary

# The counts of the five labels add up to the page, and most of it could be read.
tr -d , < summary | awk -v pixels="$((width * height))" '
  /%/ { total += $1 }
  /%  uncertain/ { uncertain = $1 }
  END { exit !(total == pixels && uncertain > 0 && uncertain < pixels / 10) }
' || { cat summary; exit 1; }

# At the usual size, the results are kept byte for byte.
if [ $# = 0 ]; then
  sum=$(cat found/* | cksum)
  [ "$sum" = '3007433916 18041060' ] || { echo "the results' checksum is now $sum"; exit 1; }

  # Tall squares make strips that are drawn in many pieces.
  "$PROGRAM" enhance page --out tall --tile 700 > summary
  sum=$(cat tall/* | cksum)
  [ "$sum" = '731025348 18039162' ] || { echo "with tall squares it's now $sum"; exit 1; }

  # With a name this long, the pictures are drawn from memory.
  long=$(printf '%0250d' 0)
  "$PROGRAM" enhance page --out "$long" --tile 700 > summary
  diff -r tall "$long"
  rm -r tall "$long"
fi

# Turning each byte 255 into 254 makes the photographs clip at 65278, which has to be found. So high
# a --glare leaves the hiding to the clip level.
for photograph in page/*.tif; do
  { head -c 256 "$photograph"; tail -c +257 "$photograph" | LC_ALL=C tr '\377' '\376'; } > lowered
  mv lowered "$photograph"
  echo "${photograph#page/} clips at 65278"
done > lines

"$PROGRAM" enhance page --out given --glare 4 --clip 65278 > summary
"$PROGRAM" enhance page --out guessed --glare 4 > printed
cat summary lines | diff - printed
diff -r -x summary.txt given guessed

rm -r page found given guessed
