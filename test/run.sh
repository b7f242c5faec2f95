#!/bin/sh
# Tries the built program, $PROGRAM, on a real disk. It runs in an empty folder.
set -eu
export LC_ALL=C
umask 022

expect() {
  [ "$2" = "$3" ] || { echo "$1: expected '$3', but got '$2'"; exit 1; }
}

# The forms have awkward names, and modes and times that would tell them apart.
file_forms() {
  mkdir -p "census/$1"
  for number in $(seq "$2"); do
    form="census/$1/$(printf 'crew\n\377 %s.txt' "$number")"
    echo "$1 $number" > "$form"
    chmod "7${number}0" "$form"
    touch -d "2026-05-0$number" "$form"
  done
}

describe_census() {
  find census -printf '%p %m %T@ %C@\n' | sort
}

file_forms 'N/Bay/Shore' 1
file_forms 'N/Cape/Point' 2
file_forms 'N/ᐃᖃᓗᐃᑦ/Road to Nowhere' 7
file_forms "$(printf 'Qu\351bec/Inlet/tab\there')" 3
mkfifo census/N/Bay/Shore/pipe
echo 'not a form' > outside
ln -s ../../../../outside census/N/Bay/Shore/link
ln census/N/Bay/Shore/crew* census/N/Bay/Shore/twin
printf 'place,neighbor\nN/Bay,N/Cape\n' > neighbors.csv
before=$(describe_census)

"$PROGRAM" census/ release/ --minimum 3 --neighbors neighbors.csv --private private/ --first \
  --extension txt > out
expect summary "$(head -1 out)" 'Release 1: 13 households in 3 groups, 3 files withheld'

# This comes first, since reading a folder or a file moves its access time.
expect 'top times' "$(stat -c '%X %Y' release release/N | sort -u)" '946684800 946684800'
expect 'access times' "$(find release -type f -printf '%As\n' | sort -u)" 946684800
expect times "$(find release -printf '%T@\n' | sort -u)" 946684800.0000000000
expect modes "$(find release -printf '%y%m\n' | sort -u | tr '\n' ' ')" 'd755 f644 '
expect names "$(find release -type f -printf '%f\n' | grep -cE '^[0-9a-f]{32}\.txt$')" 13
expect 'tiny places' "$(find release | grep -E 'Bay|Shore|Cape|Point' || true)" ''
expect 'odd folder' "$(ls "$(printf 'release/Qu\351bec/Inlet/tab\there')" | wc -l)" 3
expect contents "$(find release -type f -exec cat {} + | sort)" "$(cat census/*/*/*/crew* | sort)"

# Change times can't be set, so they mustn't show any order but that of the names.
find release -type f -printf '%p|%C@\n' | sort | cut -d '|' -f 2 | sort -c

expect 'private modes' "$(stat -c %a private private/* | tr '\n' ' ')" '700 600 600 '
expect census "$(describe_census)" "$before"

# A link can't smuggle a release into the census.
ln -s census/N shortcut
code=0
"$PROGRAM" census shortcut/out --minimum 3 --neighbors neighbors.csv --private private 2> err ||
  code=$?
expect 'release inside the census' "$code $(grep -c 'inside the other' err)" '2 1'

# A stand-in looks like any other file, whatever has happened to the earlier release.
release_again() {
  code=0
  "$PROGRAM" census again --minimum 3 --neighbors neighbors.csv --private private "$@" > out \
    2> err || code=$?
}

for refused in shortcut private . .. again/N; do
  release_again --previous "$refused"
  expect "--previous $refused" "$code" 2
done

release_again --previous release --previous nowhere/at/all
expect 'missing earlier release' "$code $(ls private | wc -l)" '1 2'

earlier=$(grep -rl 'Point 1' release)
mv "$earlier" moved
ln -s "$PWD/moved" "$earlier"
mkfifo release/pipe
for form in census/N/Cape/Point/*1.txt; do echo corrected > "$form"; done
release_again --previous release --dry-run
expect 'linked version' "$(grep -cE 'Ignored 2 files|Left out 1 household' out)" 2

mkdir kept
mv moved kept/.odd.bak
chmod 400 kept/.odd.bak
touch kept/.odd.bak
release_again --previous release/ --previous kept/ --extension csv
expect summary "$(head -1 out)" 'Release 2: 13 households (1 stand-in) in 3 groups, 4 files withheld'
expect 'stand-in times' "$(find again -type f -printf '%As %Ts %m\n' | sort -u)" \
  '946684800 946684800 644'
expect 'stand-in names' "$(find again -type f -printf '%f\n' | grep -cE '^[0-9a-f]{32}\.csv$')" 13
expect 'stand-in' "$(cat again/N/pool-1/* | grep -c 'Point 1')" 1
expect 'earlier file' "$(grep -c '"kept/.odd.bak" -> "N/pool-1/' private/report-2.txt)" 1

# A list names a form by its path's bytes, and may be kept in the private folder.
inlet=$(printf 'Qu\351bec/Inlet/tab\there')
for number in 4 5 6 7; do echo "late $number" > "census/$inlet/$number.txt"; done
printf '%s\r\n' "$inlet/4.txt" > private/list
rm -r again
for slip in link pipe twin; do
  echo "N/Bay/Shore/$slip" > slip
  release_again --leave-out private/list --leave-out slip
  expect "$slip on a list" "$code $(grep -c '"slip": line 1 ' err)" '2 1'
done

release_again --leave-out census
expect 'a folder as a list' "$code $(ls private | wc -l)" '1 4'
release_again --leave-out ''
expect 'a list with no name' "$code $(ls private | wc -l)" '2 4'

release_again --leave-out private/list
expect 'left out' "$code $(cat "again/$inlet"/* | grep late | sort | tr '\n' ' ')" \
  '0 late 5 late 6 late 7 '

# A release counts even if its summary is lost, and the office is told so.
code=0
"$PROGRAM" census unheard --minimum 3 --neighbors neighbors.csv --private other --first \
  > /dev/full 2> err || code=$?
expect 'lost summary' "$code $(grep -c 'release 1 was made and recorded' err)" '1 1'
expect 'unheard release' "$(find unheard -type f | wc -l)" 17

# A dry run that can't print fails too, but it has recorded nothing.
code=0
"$PROGRAM" census heard --minimum 3 --neighbors neighbors.csv --private other --dry-run \
  > /dev/full 2> err || code=$?
expect 'lost dry run' "$code $(grep -c recorded err)" '1 0'
"$PROGRAM" census heard --minimum 3 --neighbors neighbors.csv --private other > out
expect 'next release' "$(head -1 out | cut -d : -f 1)" 'Release 2'
