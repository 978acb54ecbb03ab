#!/bin/sh
# Saves and loads through the built program, $PROGRAM, for what a fake disk can't show.
set -e
. "$(dirname "$0")/helpers.sh"

wait_for_text() {
  for _ in $(seq 300); do
    if grep -qF -- "$1" out; then return; fi
    sleep 0.1
  done
  expect_text "$1"
}

start_game() {
  : > out
  "$PROGRAM" --seed 1 < keyboard > out &
  game=$!
  exec 3> keyboard
}

mkfifo keyboard

printf 'seasons\nload ann\nmix\n' | "$PROGRAM" > out
test ! -e seasons

# A move that was answered survives a kill.
start_game
printf 'save ann\nmix\n' >&3
wait_for_text 'You mix'
kill -9 "$game"
wait "$game" 2> /dev/null || true
exec 3>&-
echo seasons | "$PROGRAM" > out
expect_text 'ann: week 1, Friday, $15.00'

# A file that's swapped during a game is left alone, whatever takes its place.
check_swap() {
  swap=$1 next_line=$2 answer=$3
  start_game
  printf 'load ann\nsave swapped\n' >&3
  wait_for_text 'Saved as swapped'
  rm seasons/swapped.stall
  $swap seasons/swapped.stall
  echo "$next_line" >&3
  wait_for_text "$answer"
  exec 3>&-
  wait "$game"
  if grep -q roll seasons/ann.stall; then echo "another season was changed"; exit 1; fi

  printf 'seasons\nsave swapped\n' | "$PROGRAM" > out
  expect_text "swapped: can't be read"
  expect_text "There's already a season called swapped."
  rm -r seasons/swapped.stall
}

not_saved="Couldn't save swapped. Type save and a new name"
gone='The saved copy of swapped has gone or changed.'
for command in 'mkfifo' 'mkdir' 'truncate -s 50G' 'ln -s ann.stall'; do
  check_swap "$command" 'roll' "$not_saved"
  check_swap "$command" 'save swapped' "$not_saved"
  check_swap "$command" 'quit' "$gone"
  check_swap "$command" 'load ann' "$gone"
done

# Neither an endless file nor a season with 50 GB after it is read whole.
ln -s /dev/zero seasons/endless.stall
cp seasons/ann.stall seasons/huge.stall
truncate -s 50G seasons/huge.stall
printf 'load endless\nload huge\n' | "$PROGRAM" > out
expect_text "The season called endless can't be read."
expect_text "The season called huge can't be read."
rm seasons/huge.stall

# Cuts can be lifted for free, so a season can have any number of moves.
{
  printf 'mix\nroll\n'
  yes 'square c2
lift' | head -n 20000
  printf 'save long\nsquare c2\n'
} | "$PROGRAM" --seed 1 | tail > out
echo 'load long' | "$PROGRAM" > out
expect_text '44 of 48 squares are uncut.'

# While the folder is locked, a save gives up, and can be tried again.
start_game 2> errors
exec 4< seasons
flock 4
printf 'mix\nsave bob\n' >&3
wait_for_text "Couldn't save bob."
test ! -e seasons/bob.stall
exec 4<&-
echo 'save bob' >&3
exec 3>&-
wait "$game"
expect_text 'Saved as bob'
test ! -s errors
