#!/bin/sh
# Tries the built program, $PROGRAM, on a real disk. It runs in an empty folder.
set -eu

mkdir -p census/N/Bay/Shore census/N/Cape/Point
for number in 1 2; do
  echo "shore $number" > "census/N/Bay/Shore/$number.txt"
  echo "point $number" > "census/N/Cape/Point/$number.txt"
done
mkfifo census/N/Bay/Shore/pipe
printf 'place,neighbor\nN/Bay,N/Cape\n' > neighbors.csv

"$PROGRAM" census release --minimum 3 --neighbors neighbors.csv --private private --first > out
grep -q '4 households in 1 group, 1 file withheld' out
