#!/bin/sh
# A mask that's turned into samples has a line for each pixel. A million take about a second.
set -eu

"$PROGRAM" demo --out page --width 100 --height 30000
"$PROGRAM" enhance page --out few > summary

# A pixel that's marked again counts once, so the results are the same.
awk '{ text = text $0 "\n" } END { for (i = 0; i < 5600; i++) printf "%s", text }' \
  page/samples.txt > repeated
mv repeated page/samples.txt
timeout 20 "$PROGRAM" enhance page --out many > summary || { echo "exit code $?"; exit 1; }
diff -r few many
rm -r page few many
