# Reviews

## 2027-01-09, at 8c4c471
One bug was found, and it's mild: the poet is warned, and no word is lost.

### Bug: a stair comes out uneven, though there's room for it to stay even
Give this to `poemfit fit --width 40`. Both stairs have steps of 10, and they share two margins.

    the night nurse
              walks the ward
                        and hums

              the lamp is low
                        the blind is drawn
                                  and I am still awake

**The right answer** has both stairs even. NOTES.md says "Even steps stay even, and no larger than
they were, if there's still room once the relationships are held and the gaps have two columns."
With steps of 6, the indents are 0, 6, 12 and 6, 12, 18, all four relationships are held, and the
poem is 38 columns wide. The program itself keeps both even on a narrower page, at `--width 26`.

**The program** exits with 0, and gives the second stair steps of 8 and 4:

    the night nurse
            walks the ward
                    and hums

            the lamp is low
                    the blind is drawn
                        and I am still awake
    poemfit: to fit in 40 columns, some spacing changed:
      lines 5-7: the even steps of steps-2 came out uneven

It's uneven at width 28, and at every width from 30 to 49 but 47. `--pin all` doesn't help. Of 8,000
random poems, 7 had uneven steps at the width tried, though a narrower page kept them even.

### For the owner to decide
Each of these was seen. They look deliberate, and aren't counted as bugs.
1. **A dropped line can be lost in silence, even if it's pinned.** Take "the trolley", "comes softly
   now" and "down the hall", indented by 0, 12 and 24. With `--width 25 --pin all` they come out at
   0, 6 and 12, so the second line no longer picks up where the first ends. NOTES.md counts no drop
   in an even stair whose lines overlap. Without the third line, that width is refused for the drop.
   Should the poet be told?
2. **A pause can close to one space in silence.** Take "the lamp is low", 9 spaces and "a trolley
   passes", over "someone is singing", 7 spaces and "and I sleep". With `--width 32 --pin all`, line
   1 is "the lamp is low a trolley passes". Only a voice or a channel pins a gap open, and those
   take three lines. The poet is told when a phrase is pulled apart. Should two that join be named?
3. **A centered line with two spaces in it isn't read as centered,** as with "a trolley passes."
   and then "Hush". It also divides the centered lines above it from those below, so `--pin all` may
   not hold them. They drifted by only a column or so. README.md's list of misses doesn't have this.
4. **Numbers can get a poem refused that another cutting would fit** (NOTES.md's second question).
   Ten stanzas of "a" over "b" are refused with `--width 7 --height 6 --number`, since `10 of 10`
   takes 8 columns. With `--cut 5,10,14,19,23,28` as well, they go on 7 cards. No real card is
   likely to be that narrow.
5. **A huge width with numbers runs out of memory,** as README.md says. Two cards at
   `--width 99999999999999` end with exit code 102 and a stack trace, and not with a refusal.

### What was tried, with no other fault
- 6,000 random poems with random pins and releases, checked from the printed page by a separate
  script: words, width, order of indents, parted phrases, and the widths that messages give. The
  short ones were also cut, with and without `--cut` and `--number`, and compared byte for byte with
  a search of every way.
- 8,000 more, for `--align`, the three blank characters, CRLF, and gaps that grow for no reason.
- Empty and blank poems, a byte order mark, lone CRs, emoji, accents and several scripts. Heights of
  1 and 2 with numbers. Huge, negative, empty and repeated options.
- A file cut inside a character, a link, a folder, and full or closed streams. A fitted poem that's
  piped back in is unchanged. Cards that are piped back in are refused for their form feeds.
- Seven shapes of poem at up to 10,000 lines, fitted, cut and refused. None took over 0.2 s.
