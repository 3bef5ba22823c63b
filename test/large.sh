#!/bin/sh
# Runs a lab with far more pens than a class has, and one with the longest time that's allowed.
set -eu

awk 'BEGIN {
  for (l = 1; l <= 6; l++) print "liquid L" l ": " 5 * l " minutes"
  for (d = 1; d <= 20; d++) {
    printf "dye D%d: #%02x%02x%02x", d, d * 97 % 256, d * 57 % 256, d * 171 % 256
    for (l = 1; l <= 6; l++) printf ", %d%% in L%d", (d * 37 + l * d * 11) % 101, l
    print ""
  }
  for (p = 1; p <= 30; p++) {
    printf "pen P%d: %d parts D%d, 9 parts D%d, 7 parts D%d\n", p, p, p % 7 + 1, p % 6 + 8, p % 5 + 14
  }
}' > many.txt
"$PROGRAM" many.txt many > printed
[ "$(grep -c ' units ' printed)" -eq 90 ]
[ "$(grep -o 'url(#pen-' many/worksheet.svg | wc -l)" -eq 30 ]
"$PROGRAM" many.txt many --groups 26 > printed
[ "$(ls many/worksheet* | wc -l)" -eq 26 ]
[ "$(grep -o 'url(#pen-' many/worksheet-Z.svg | wc -l)" -eq 30 ]
"$PROGRAM" many.txt gray --groups 26 --gray > printed
[ "$(grep -l '>Shade<' gray/worksheet* | wc -l)" -eq 26 ]
[ "$(grep '^Use ' printed)" = "$(grep '^Use ' many/answer-key.txt)" ]
diff -rq many/frames gray/frames
rm -r many gray

cat > slow.txt <<'LAB'
liquid Treacle: 1440 minutes
dye Red: crimson, 20% in treacle
dye Blue: navy, 99% in treacle
pen First: 1000000 parts red, 1000000 parts blue
pen Second: 1000000 parts red, 1 part blue
LAB
"$PROGRAM" slow.txt slow --minutes 1440 > printed
grep -q '^The mystery is pen' printed
