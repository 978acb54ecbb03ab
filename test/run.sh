#!/bin/sh
# Runs the built program, $PROGRAM, in an empty folder.
set -e
. "$(dirname "$0")/helpers.sh"

"$PROGRAM" --help > out
expect_text '--seed'

# Windows line endings, bytes that aren't text and a huge line don't stop the game.
{
  printf 'mix\r\n\377\376\n'
  head -c 10000000 /dev/zero | tr '\0' x
  printf '\nroll'
} | "$PROGRAM" > out
expect_text "I don't know that command."
expect_text '48 of 48 squares are uncut.'
