# poemfit

Fits a spatial poem to a narrower page, such as a bedside card. It reads the poem for stepped lines,
aligned words, parallel voices and white channels, and shrinks the free space while it holds them.
No word is changed or moved to another line. Print the result in a fixed-width font.

Build it with `stet release -o out/poemfit`. Both commands take a text file, or standard input.

The Braille blank (U+2800) and two Hangul fillers (U+3164, U+FFA0) count as white space wherever
they stand, and are printed as plain spaces. U+3164 takes two columns, and the others one.

## Fitting a poem
This poem is 54 columns wide.

    $ out/poemfit fit examples/night-ward.txt --width 44
    Night Ward

    the trolley
                comes softly
                             down the hall

    I am awake                I am asleep
    counting the tiles        counting the boats
    one lamp                  one moon
                              and the tide
    holds on                  lets go

    breathe in              and wait
    breathe out slowly          and wait
    again               and here is morning
                                    morning

## Seeing its relationships
`read` prints the poem with its lines and columns numbered, and then names what it found.

    $ out/poemfit read examples/night-ward.txt | tail -n 5
      margin-1   lines 1, 3, 7-9 and 4 more  these lines begin in column 1
      voices-1   lines 7-11                  a parallel voice runs down column 37: "I", "counting", "one" and 2 more
      align-1    lines 15-16                 "morning" and "morning" begin in column 41
      steps-1    lines 3-5                   "the", "comes" and "down" step to the right
      channel-1  lines 13-15                 a white channel runs down before "and", "and" and "and"

| Kind | What it is | What holding it keeps |
|-|-|-|
| `margin` | Lines that begin in the same column | They still do |
| `voices` | A column of phrases beside other text | Its margin, and a gutter of two columns |
| `align` | Words that begin in the same column | They still do |
| `ends` | Phrases that are flush right | They still end together |
| `center` | Lines that are centered on each other | They still are |
| `steps` | Lines that each begin further to one side | A line that drops from the end of another still does. Other steps don't shrink below two columns |
| `channel` | Gaps that run into each other down the page | Each gap keeps two columns, and it stays straight where it was |

## What the reading misses
Words often line up by chance, so the reading is wary, and it's known to miss these:
- One or two gaps that carry a voice's gutter on down the page.
- A second channel that shares a gap with the first, as where a channel forks.
- A refrain in one column, more than four lines apart, with another phrase in that column between.

What `read` doesn't list isn't held, even by `--pin all`, and you aren't told if it's lost.

`--align` helps with the refrain. If it begins in column 27 of lines 1 and 10, `--align 1,10:27`
keeps it in line. It helps less with the other two, since it pins words and not gaps. If the words
after the gaps share a column, it keeps them in line, but a gap may still close to a single space.

## Pinning and releasing
Each relationship is held if there's room. If there isn't, and it isn't pinned, it gives way. The
command names it on standard error, and still prints the poem, with exit code 0. Kinds nearer the
top of the table get room first.

    $ out/poemfit fit examples/night-ward.txt --width 40 > card.txt
    poemfit: to fit in 40 columns, 1 relationship gave way:
      steps-1  lines 3-5  "the", "comes" and "down" step to the right
    Nothing gives way at 44 columns.

- `--pin steps-1` never lets it give way.
- `--release voices-1` doesn't hold it at all.
- Both take names, kinds or `all`, with commas between them. The most specific wins, so
  `--pin all --release steps` pins everything but the steps.
- `--align 13-14:1` pins an alignment of your own: the words that cover column 1 of lines 13 and 14.
  It can be a letter inside each word, as in a mesostic.

If the pins or the words themselves are too wide, no poem is printed.

    $ out/poemfit fit examples/night-ward.txt --width 40 --pin all
    poemfit: the poem doesn't fit in 40 columns.
    These pins make it too wide:
      voices-1  lines 7-11  a parallel voice runs down column 37: "I", "counting", "one" and 2 more
      steps-1   lines 3-5   "the", "comes" and "down" step to the right
    With steps-1 released, it fits in 40 columns.
    The narrowest width that works is 44.

## When spacing changes
A poem can fit and still have its spacing spoiled, in two ways. The command names both on standard
error, after any list of what gave way.

    poemfit: to fit in 28 columns, some spacing changed:
      line 1: "my" and "window" were pulled apart
      lines 5-7: the even steps of steps-2 came out uneven

- Two words are pulled apart if they had one column between them, and now have more. Each such pair
  is listed, in reading order.
- Steps come out uneven if two in a row were the same size, and now are not. That can happen even if
  they're pinned, since other lines may have to begin between theirs. They're listed in the order of
  `read`, unless they were released or are already listed as having given way.

## Cutting a poem into cards
`--height 8` lays the poem out on cards of at most 8 lines. It's fitted to the width first, so each
word keeps its column. Between cards goes a form feed (U+000C), which `cat -v` shows as `^L`. Blank
lines are dropped from the top and bottom of each card, and the others count in its height.

    $ out/poemfit fit examples/night-ward.txt --width 44 --height 8 2> /dev/null | cat -v
    Night Ward

    the trolley
                comes softly
                             down the hall
    ^LI am awake                I am asleep
    counting the tiles        counting the boats
    one lamp                  one moon
                              and the tide
    holds on                  lets go
    ^Lbreathe in              and wait
    breathe out slowly          and wait
    again               and here is morning
                                    morning

`--cut 7,13` begins cards at those lines, and can be repeated. More cuts are only made for
`--height`. A line that's blank, isn't in the poem or is its first with words is refused.

If there's more than one card, they're listed on standard error, after any other messages. A row
names every relationship that the cut before its card goes through: your `--align`s first, and then
in the order of `read`.

    $ out/poemfit fit examples/night-ward.txt --width 44 --height 4 --cut 3 > cards.txt
    poemfit: the poem is on 5 cards:
      card 1: line 1
      card 2: lines 3-5
      card 3: lines 7-9
      card 4: lines 10-11; begins inside a stanza; cuts voices-1
      card 5: lines 13-16

A cut is *inside a stanza* if the lines on both sides of it have words. It *goes through* a
relationship if it falls between its first line and its last, even if that one gave way. Margins and
whatever is released don't count. Only a `--cut` may go through a pin. Of the ways that are left,
these choose, in order. A relationship counts once for each cut through it.
1. The fewest relationships cut inside stanzas.
2. The fewest cuts inside stanzas.
3. The fewest relationships cut between stanzas.
4. The fewest cards.
5. The most even cards: the smallest sum of the squares of their heights.
6. The tallest first card, then the tallest second, and so on.

If the pins hold more lines together than a card has, no poem is printed. The height that you're
given allows for your own cuts. If the poem is too wide as well, that refusal comes first.

    $ out/poemfit fit examples/night-ward.txt --width 44 --height 4 --pin all
    poemfit: the poem doesn't fit on cards of 4 lines.
    These pins make it too tall:
      voices-1  lines 7-11  a parallel voice runs down column 37: "I", "counting", "one" and 2 more
    The shortest height that works is 5.

## Numbering the cards
With `--number`, each card ends with an empty line and then its number, flush right on the page. A
poem that goes on one card gets no number, and is printed as it is without the option.

    $ out/poemfit fit examples/night-ward.txt --width 44 --height 8 --number 2> /dev/null | cat -v
    Night Ward

    the trolley
                comes softly
                             down the hall

                                          1 of 3
    ^LI am awake                I am asleep
    counting the tiles        counting the boats
    one lamp                  one moon
                              and the tide
    holds on                  lets go

                                          2 of 3
    ^Lbreathe in              and wait
    breathe out slowly          and wait
    again               and here is morning
                                    morning

                                          3 of 3

Those two lines count in `--height`, so numbering can move the cuts, or take more cards. If there's
no room for them, no poem is printed.

    $ out/poemfit fit examples/night-ward.txt --width 44 --height 6 --pin all --number
    poemfit: the poem doesn't fit on cards of 6 lines.
    A card's number takes 2 lines.
    These pins make it too tall:
      voices-1  lines 7-11  a parallel voice runs down column 37: "I", "counting", "one" and 2 more
    The shortest height that works is 7.

A page that's narrower than the last number is refused too. `2 of 2` takes 6 columns, and `10 of 10`
takes 8.

## Exit codes
The exit code is 0 if the poem was printed, 1 if it's too wide or too tall, 2 for a wrong option or
input that can't be read, and 3 if the poem, the list of cards, or a message about what gave way or
changed, couldn't be written. A closed pipe, as with `| head`, ends it with 141.

## What's proved, and what's tested
The proofs cover every run of `fit` that doesn't crash. They take the columns that were measured for
the words, and the relationships that were found, as given.

**Proved**
- The words that are read from a line are just those that white space divides it into, less any that
  are all invisible. What's printed is those words, unchanged and in order on their lines, with the
  spaces that bring each to its fitted column. A refused poem isn't printed at all.
- Those columns fit the page, keep each line's words apart, and keep each line right of those that
  it began right of.
- `--pin` and `--release` apply as described above, and a name is refused just when it's unknown or
  given to both. An `--align` that's accepted has just the words that cover its column on its lines,
  and is pinned unless it's released by its name or as `own`.
- Each relationship that's pinned, or is held and doesn't give way, keeps what the table above says.
  src/meaning.stet has the exact terms.
- The relationships that give way are exactly the held ones whose conditions aren't met. If there
  are any, the run only succeeds once a message about them has been written.
- One gives way only if no placing of the words has room for it, beside the pins, the phrases that
  stayed whole and the earlier relationships that were held. Nothing gives way at the width that's
  worked out for that message, or at any wider one. Phrases stay whole if they all can.
- The changes of spacing that are found are exactly those described above, each once and in order.
  If there are any, the run only succeeds once a message about them has been written. If there are
  none, that message isn't made.
- A poem that already fits keeps each word in its column, and nothing gives way.
- A poem is refused for its width only if no placing of its words fits the page, meets the pins'
  conditions, and keeps words apart and lines in order, or if the chosen cards' numbers are too
  wide. There's room for both at the width that's worked out for the refusal, and at no narrower
  one.
- With `--height` or `--cut`, the cards have every line of words exactly once, in order, with a form
  feed between each card and the next. None is taller than `--height`, counting any number, or
  begins or ends with a blank line. Each `--cut` begins a card, and with no `--height` there are no
  other cuts.
- With `--number`, each of several cards ends with an empty line, and then its own place and the
  count of cards. That ends in the page's last column, and is never wider than the page. Nothing
  else is added. A poem that can go on one card does, and has no number.
- No pin but a margin is split between cards, except by a `--cut`.
- The relationships that are found for each cut are exactly those that count and that it goes
  through. If there's more than one card, the run only succeeds once a message about them has been
  written.
- A poem is refused for its height only if no way of cutting it works. One works at the height
  that's worked out for the refusal, and none at a shorter one.

A relationship's *conditions* are the distances that the program keeps for it. They're proved to be
enough to keep it. That they ask no more than they should is proved for every kind but channels, for
which it's only tested.

**Only tested,** on examples, and for the most part on random poems at every width too. Those have
tabs, wide and invisible characters, accents, two voices, winding channels and `--align`s.
- Reading the command line and the file.
- Measuring columns and telling which characters are invisible, which rely on the Unicode library.
- That the three blank characters get the same answer as plain spaces. Only that they divide words
  is proved.
- Which texts, `--align`s and `--cut`s are refused.
- Finding relationships, naming them and putting them in order, and all of `read`.
- That a channel's straight stretches stay two columns wide, what's left of a relationship that gave
  way, keeping stairs even, and sharing out the space.
- That the cuts are the best by the six rules, and that cutting and numbering move no word from the
  column that it would have had. Random poems are compared, at every height, with a model that tries
  every way.
- How wide the numbers are taken to be for a poem that's too tall, or once pins are released.
- Which lines and pins a refusal blames, the text of every message, and the exit codes.
- That the command doesn't crash.

## Speed
Most poems of 10,000 lines take under half a second. Time grows with the square of the length where
thousands of steps have to give way, or one line has thousands of gaps. A poem of 10,000 dropped
lines with eight words each took about 4 seconds.

Cutting 10,000 lines into cards adds about a tenth of a second at most, unless thousands of
relationships have to be named at every cut. That time grows with the length times the height, so
100,000 lines on cards of 99,999 took 8 seconds.

Numbering adds no time to speak of, but each number's line is as long as the page is wide. So with a
`--width` in the billions, it can run out of memory, and end with exit code 102.
