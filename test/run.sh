#!/bin/sh
# Tests the built program, $PROGRAM, on very long poems. It runs in an empty folder.
set -eu

# Runs a command, saves what it prints in the files out and err, and checks its exit code.
expect_exit() {
  expected_code=$1
  shift
  code=0
  "$@" > out 2> err || code=$?
  if [ "$code" != "$expected_code" ]; then
    echo "$*: expected exit code $expected_code, but got $code: $(cat err)"
    exit 1
  fi
}

expect_text() {
  grep -qF -- "$2" "$1" || { echo "expected '$2' in $1, but got: $(cat "$1")"; exit 1; }
}

# Checks that out has the poem's words on their own lines, and is no wider than $1.
expect_fitted() {
  awk '{ $1 = $1; print }' poem > expected_words
  awk '{ $1 = $1; print }' out | cmp expected_words -
  awk -v width="$1" 'length > width { print "line " NR " is too wide"; exit 1 }' out
}

# Checks that out has the poem's lines of words, on cards that are no taller than $1.
expect_cards() {
  grep . poem > expected_lines
  tr -d '\f' < out | grep . | cmp expected_lines -
  awk -v height="$1" '/^\f/ { n = 0 } ++n > height { print "line " NR " is too low"; exit 1 }' out
}

awk 'BEGIN {
  for (stanza = 0; stanza < 1250; stanza++) {
    print "the trolley"
    print "            comes softly"
    print "                         down the hall"
    print ""
    print "I am awake                          I am asleep"
    print "counting                            counting"
    print "one lamp                            one moon"
    print ""
  }
}' > poem

expect_exit 0 "$PROGRAM" read poem
expect_text out steps-1250

expect_exit 0 "$PROGRAM" fit --width 47 poem
cmp poem out

expect_exit 1 "$PROGRAM" fit --width 30 --pin all poem
expect_text err 'The narrowest width that works is 38.'
[ ! -s out ]

expect_exit 0 "$PROGRAM" fit --width 38 --pin all poem
expect_fitted 38

expect_exit 0 "$PROGRAM" fit --width 30 < poem
expect_text err 'gave way'
expect_fitted 30

# The poet isn't told what gave way, so this mustn't pass for success.
if [ -w /dev/full ]; then
  expect_exit 3 sh -c '"$0" fit --width 30 poem 2> /dev/full' "$PROGRAM"
  expect_exit 0 sh -c '"$0" fit --width 38 poem 2> /dev/full' "$PROGRAM"
fi

# Cutting these 10,000 lines takes a tenth of a second at the slowest height.
for height in 1 7 100 5000 9998 10000; do
  expect_exit 0 timeout 5 "$PROGRAM" fit --width 47 --height "$height" poem
  expect_cards "$height"
done

# The list of cards is only needed if there's more than one.
if [ -w /dev/full ]; then
  expect_exit 3 sh -c '"$0" fit --width 47 --cut 5 poem 2> /dev/full' "$PROGRAM"
  expect_exit 0 sh -c '"$0" fit --width 47 --height 10000 poem 2> /dev/full' "$PROGRAM"
fi

# Nothing gives way here, but in each stanza the first stair comes out uneven.
awk 'BEGIN {
  for (stanza = 0; stanza < 1250; stanza++) {
    print "the night nurse"
    print "      walks the ward"
    print "            and hums an old tune"
    print ""
    print "  hush"
    print "   hush"
    print "    hush"
    print ""
  }
}' > poem

expect_exit 0 "$PROGRAM" fit --width 26 poem
expect_fitted 26
expect_text err 'lines 9993-9995: the even steps of steps-'
[ "$(grep -c 'came out uneven' err)" = 1250 ]
[ "$(wc -l < err)" -eq 1251 ]

if [ -w /dev/full ]; then
  expect_exit 3 sh -c '"$0" fit --width 26 poem 2> /dev/full' "$PROGRAM"
fi

# Each stanza has a phrase that the pins pull apart.
awk 'BEGIN {
  for (stanza = 0; stanza < 2500; stanza++) {
    print "              my window"
    print "the long grey    window"
    print "               and all the rain behind it"
    print ""
  }
}' > poem

expect_exit 0 "$PROGRAM" fit --width 28 --pin align poem
expect_fitted 28
expect_text err 'line 9997: "my" and "window" were pulled apart'
[ "$(grep -c 'were pulled apart' err)" = 2500 ]

# One voice runs down all 80,000 lines. This takes under a second, but took minutes when each gap
# pushed the whole voice to find that there was no room.
awk 'BEGIN {
  for (stanza = 0; stanza < 16000; stanza++) {
    print "Long was the night-watch        lamps on the landing"
    print "soft came the sister            sure in her stepping"
    print "water she brought me            warm were her fingers"
    print "dawn at the window              drew back the darkness"
    print ""
  }
}' > poem

expect_exit 0 timeout 20 "$PROGRAM" fit --width 51 poem
expect_fitted 51
[ ! -s err ]

expect_exit 1 timeout 20 "$PROGRAM" fit --width 54 --pin voices --height 9 --cut 40001 poem
expect_text err 'The shortest height that works is 39999.'
[ ! -s out ]

# These 2,500 stairs are one set, and only stay even with steps that are smaller than the first's.
like_stairs() {
  awk -v step="$1" 'BEGIN {
    for (stanza = 0; stanza < 1250; stanza++) {
      print "the night nurse"
      print step "walks the ward"
      print step step "and hums"
      print ""
      print step "the lamp is low"
      print step step "the blind is drawn"
      print step step step "and I am still awake"
      print ""
    }
  }'
}

like_stairs '          ' > poem
expect_exit 0 timeout 20 "$PROGRAM" fit --width 40 poem
like_stairs '      ' | cmp - out
[ ! -s err ]

# Each stanza has a channel that another gap stands near, and the lines below them are one center.
awk 'BEGIN {
  for (stanza = 0; stanza < 2500; stanza++) {
    print "I wait                          for the morning"
    print "the nurse          comes      and goes"
    print "and the long night ends     in rain"
    print "there is nothing more to be said tonight"
  }

  for (pair = 0; pair < 5000; pair++) print "   drip\n    on"
}' > poem

expect_exit 0 timeout 5 "$PROGRAM" read poem
expect_text out channel-2500
[ "$(grep -c '^  center-' out)" = 1 ]

# With no pins or blank lines, a cut can go anywhere, so this has the most ways to compare.
awk 'BEGIN { for (line = 0; line < 10000; line++) print "drip" }' > poem

expect_exit 0 timeout 5 "$PROGRAM" fit --width 4 --height 9999 poem
expect_cards 5000
expect_text err 'card 2: lines 5001-10000; begins inside a stanza'

# Numbered, each of those lines has a card to itself, and the last number fills the page.
expect_exit 0 timeout 5 "$PROGRAM" fit --width 14 --height 3 --number poem
awk 'BEGIN {
  for (card = 1; card <= 10000; card++) {
    printf "%sdrip\n\n%14s\n", (card > 1 ? "\f" : ""), card " of 10000"
  }
}' | cmp - out

expect_exit 1 timeout 5 "$PROGRAM" fit --width 13 --height 3 --number poem
expect_text err 'The narrowest width that works is 14.'
[ ! -s out ]

expect_exit 2 "$PROGRAM" fit --width 30 missing
expect_text err 'no such file or folder'

expect_exit 0 "$PROGRAM" --help
expect_text out usage
