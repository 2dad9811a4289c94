# Reviews
Each review describes the program at the commit that it names. The bugs in the two below have been
fixed. README.md and NOTES.md say what holds today.

## 2027-01-09, at 13d7e0b
This second review looked mostly at the reading, which isn't proved. It found three bugs. In the
first two, a shape is lost in silence, even with `--pin all`. No word is lost in any. The earlier
review, which is further down, still stands.

### Bug 1: a title hides a centered stanza, which comes out as a lopsided stair
Give this to `poemfit fit --width 26 --pin all`. All four lines are centered on a page of 80
columns. The title's odd half column is rounded to the right, and line 4's to the left.

                                          Night

                               the lamp is low in my room
                                    a trolley waits
                                         listen

**The right answer** keeps lines 3-5 centered, at indents of 0, 5 and 10. They're three lines that
are centered on each other, which is all that README.md and NOTES.md ask, and this isn't among
README.md's known misses. The program does list and hold them if the title is taken away, or is
moved one column to the left.

**The program** lists no `center` in `read`. `fit` exits with 0 and no message, and "listen" is six
columns off center:

         Night

    the lamp is low in my room
      a trolley waits
        listen

Of 2,000 random centered stanzas under such a title, 150 had no `center` listed.

### Bug 2: another gap nearby hides a straight channel, which is then lost
Give this to `poemfit fit --width 36 --pin all`. Columns 25-28 are white, between words, on all
three lines.

    I wait                          for the morning
    the nurse          comes      and goes
    and the long night ends     in rain

**The right answer** is a refusal that names the channel before "for", "and" and "in". Those are
three gaps that run into each other, which is a channel by README.md and NOTES.md. README.md excuses
a second channel that shares a gap with a first, but here there's no first. If "comes" is moved
seven columns to the left, the program does list the channel, and refuses this width.

**The program** lists only a margin in `read`. `fit` exits with 0 and no message, and no white
column runs through the three gaps. At `--width 31`, the last gap closes to one space as well.

    I wait               for the morning
    the nurse      comes   and goes
    and the long night ends  in rain

Two spaces after a full stop can do it too. This has no channel in `read`, and loses it in silence
at `--width 30 --pin all`. With "Oh.. It" for "Oh.  It", the channel is listed and 30 is refused.

    Oh.  It is dark outside            now
              a trolley passes      in the hall
    I                                sleep

It's rare. Of 1,460 short random poems with a straight channel, 2 had no channel or voice listed.

### Bug 3: a voice is listed again as aligned, so releasing it doesn't free it
Give this to `poemfit fit --width 38 --release voices-1`. "now" happens to stand over the voice.

    the long night is ended now
    I am awake              I am asleep
    counting the tiles      counting the boats
    one lamp                one moon

**The right answer** doesn't hold the voice's words to each other, and doesn't report them. NOTES.md
says "A voice's words aren't listed again as aligned", and README.md that `--release voices-1`
"doesn't hold it at all".

**The program** lists "I", "counting" and "one" as voices-1, and again with "now" as align-1. It
keeps lines 2 and 4 of the voice in column 25, and says that align-1 gave way. With `--pin all` as
well, it refuses the poem for align-1. This is mild, since the message names what else to release.

### For the owner to decide
Each of these was seen. They follow NOTES.md, and aren't counted as bugs.
1. **One chance word can tie a whole ballad to one card.** Take "The night is long upon the ward,"
   as the first line of a ballad whose every other line is indented by 4. "night" is over the first
   indent, so all the indented lines become one alignment. Three quatrains with `--height 6
   --pin all` are refused, and need 14 lines. Without the pin, each cut between stanzas "cuts
   align-1". Should an alignment take in the rest of a margin, which may otherwise be cut freely?
2. **Steps within a second voice aren't read, and can turn back in silence.** Take "the boats", "go
   out", "on the tide" and "and are gone" in columns 23, 27, 31 and 35, beside "I am awake",
   "counting tiles", "one lamp" and "holds on". With `--width 30 --pin all` they come out in columns
   17, 21, 18 and 19. Only the starts of lines are steps. README.md's misses don't have this.
3. **Punctuation hides a repeated word.** "all of us wait for morning" over "and still morning",
   indented by 9, is an alignment. With a comma after the first "morning", nothing is found.
4. **The earlier review's item 3 costs more than a column.** Take bug 1's stanza with no title, and
   "a cart.  I wait" as its middle line. With `--width 30 --pin all`, "listen" is four columns off
   center, with no message.

### What was tried, with no other fault
- About 25 poems written by hand and looked at: tercets, shared verse lines, three voices, flush
  right, a hole in a block of text, and the example poem twice in one file.
- `read` on 10,000 random poems of three or four lines, against a separate script that finds shared
  starts, shared ends, steps and straight channels.
- The advice in refusals, on 3,000 random poems with `--pin all`. Releasing the pins that a refusal
  for height names always made the poem fit, with `--cut` and `--number` too. Of the pins that a
  refusal for width says to release, none could have been kept.
- The widths of 78,000 characters, against the C library's. They differ for 146 rare signs, such as
  the trigrams.
- Nine dense shapes of up to 2,000 lines, such as letter grids, typewriter art and a winding river,
  at five widths each. None took a second.

## 2027-01-09, at 8c4c471
One bug was found, and it's mild: the poet is warned, and no word is lost.

### Bug: a stair comes out uneven, though there's room for it to stay even
Give this to `poemfit fit --width 40`. Both stairs have steps of 10, and they share two margins.

    the night nurse
              walks the ward
                        and hums

              the lamp is low
                        the blind is drawn
                                  and I am still awake

**The right answer** has both stairs even. NOTES.md says "Even steps stay even, and no larger than
they were, if there's still room once the relationships are held and the gaps have two columns."
With steps of 6, the indents are 0, 6, 12 and 6, 12, 18, all four relationships are held, and the
poem is 38 columns wide. The program itself keeps both even on a narrower page, at `--width 26`.

**The program** exits with 0, and gives the second stair steps of 8 and 4:

    the night nurse
            walks the ward
                    and hums

            the lamp is low
                    the blind is drawn
                        and I am still awake
    poemfit: to fit in 40 columns, some spacing changed:
      lines 5-7: the even steps of steps-2 came out uneven

It's uneven at width 28, and at every width from 30 to 49 but 47. `--pin all` doesn't help. Of 8,000
random poems, 7 had uneven steps at the width tried, though a narrower page kept them even.

### For the owner to decide
Each of these was seen. They look deliberate, and aren't counted as bugs.
1. **A dropped line can be lost in silence, even if it's pinned.** Take "the trolley", "comes softly
   now" and "down the hall", indented by 0, 12 and 24. With `--width 25 --pin all` they come out at
   0, 6 and 12, so the second line no longer picks up where the first ends. NOTES.md counts no drop
   in an even stair whose lines overlap. Without the third line, that width is refused for the drop.
   Should the poet be told?
2. **A pause can close to one space in silence.** Take "the lamp is low", 9 spaces and "a trolley
   passes", over "someone is singing", 7 spaces and "and I sleep". With `--width 32 --pin all`, line
   1 is "the lamp is low a trolley passes". Only a voice or a channel pins a gap open, and those
   take three lines. The poet is told when a phrase is pulled apart. Should two that join be named?
3. **A centered line with two spaces in it isn't read as centered,** as with "a trolley passes."
   and then "Hush". It also divides the centered lines above it from those below, so `--pin all` may
   not hold them. They drifted by only a column or so. README.md's list of misses doesn't have this.
4. **Numbers can get a poem refused that another cutting would fit** (NOTES.md's second question).
   Ten stanzas of "a" over "b" are refused with `--width 7 --height 6 --number`, since `10 of 10`
   takes 8 columns. With `--cut 5,10,14,19,23,28` as well, they go on 7 cards. No real card is
   likely to be that narrow.
5. **A huge width with numbers runs out of memory,** as README.md says. Two cards at
   `--width 99999999999999` end with exit code 102 and a stack trace, and not with a refusal.

### What was tried, with no other fault
- 6,000 random poems with random pins and releases, checked from the printed page by a separate
  script: words, width, order of indents, parted phrases, and the widths that messages give. The
  short ones were also cut, with and without `--cut` and `--number`, and compared byte for byte with
  a search of every way.
- 8,000 more, for `--align`, the three blank characters, CRLF, and gaps that grow for no reason.
- Empty and blank poems, a byte order mark, lone CRs, emoji, accents and several scripts. Heights of
  1 and 2 with numbers. Huge, negative, empty and repeated options.
- A file cut inside a character, a link, a folder, and full or closed streams. A fitted poem that's
  piped back in is unchanged. Cards that are piped back in are refused for their form feeds.
- Seven shapes of poem at up to 10,000 lines, fitted, cut and refused. None took over 0.2 s.
