# poemfit

poemfit fits a poem to a narrower page, such as a bedside card, and keeps its shape. It's for poems
whose spacing matters, which ordinary wrapping would ruin. It finds the stepped lines, aligned
words, parallel voices and white channels, and shrinks the free space around them. No word is
changed or moved to another line. If the poem can't fit, it tells you the narrowest width that
works.

## Fitting a poem
Run these commands in a terminal, from this folder. First build the program, which takes the Stet
toolchain, with `stet release -o out/poemfit`.

Then give `fit` a poem in a plain text file, and the width of your page in columns. A column is the
room that one ordinary letter takes. This poem is 54 columns wide, and is fitted to 44.

    $ out/poemfit fit examples/night-ward.txt --width 44
    Night Ward

    the trolley
                comes softly
                             down the hall

    I am awake                I am asleep
    counting the tiles        counting the boats
    one lamp                  one moon
                              and the tide
    holds on                  lets go

    breathe in              and wait
    breathe out slowly          and wait
    again               and here is morning
                                    morning

Add `> card.txt` to save the result, and print it in a fixed-width font. If you name no file, the
poem is read from standard input.

Poems from the web are often indented with the Braille blank (U+2800) or one of two Hangul fillers
(U+3164, U+FFA0). Those count as white space wherever they stand, and are printed as plain spaces.
U+3164 takes two columns, and the others take one.

## Seeing its relationships
A *relationship* is one part of a poem's shape, such as two words that line up. `read` prints the
poem with its lines and columns numbered, and then names the relationships that it found. Here is
just that list.

    $ out/poemfit read examples/night-ward.txt | tail -n 5
      margin-1   lines 1, 3, 7-9 and 4 more  these lines begin in column 1
      voices-1   lines 7-11                  a parallel voice runs down column 37: "I", "counting", "one" and 2 more
      align-1    lines 15-16                 "morning" and "morning" begin in column 41
      steps-1    lines 3-5                   "the", "comes" and "down" step to the right
      channel-1  lines 13-15                 a white channel runs down before "and", "and" and "and"

There are seven kinds. A *phrase* is a run of words with single spaces between them, and a wider
space is a *gap*.

| Kind | What it is | What holding it keeps |
|-|-|-|
| `margin` | Lines that begin in the same column | They still do |
| `voices` | A column of phrases beside other text | Its margin, and a gutter of two columns |
| `align` | Words that begin in the same column | They still do |
| `ends` | Phrases that are flush right | They still end together |
| `center` | Lines that are centered on each other | They still are |
| `steps` | Lines that each begin further to one side | A line that drops from the end of another still does. Other steps don't shrink below two columns |
| `channel` | Gaps that run into each other down the page | Each gap keeps two columns, and it stays straight where it was |

## Pinning and releasing
Each relationship is held if there's room. If there isn't, and it isn't pinned, it gives way. The
command names it on standard error, and still prints the poem, with exit code 0. Kinds nearer the
top of the table get room first.

    $ out/poemfit fit examples/night-ward.txt --width 40 > card.txt
    poemfit: to fit in 40 columns, 1 relationship gave way:
      steps-1  lines 3-5  "the", "comes" and "down" step to the right
    Nothing gives way at 44 columns.

You can choose what's held, by the names that `read` gives.
- `--pin steps-1` never lets that relationship give way.
- `--release voices-1` doesn't hold that one at all.
- Both take names, kinds or `all`, with commas between them. The most specific wins, so
  `--pin all --release steps` pins everything but the steps.

If the pins or the words themselves are too wide, no poem is printed.

    $ out/poemfit fit examples/night-ward.txt --width 40 --pin all
    poemfit: the poem doesn't fit in 40 columns.
    These pins make it too wide:
      voices-1  lines 7-11  a parallel voice runs down column 37: "I", "counting", "one" and 2 more
      steps-1   lines 3-5   "the", "comes" and "down" step to the right
    With steps-1 released, it fits in 40 columns.
    The narrowest width that works is 44.

## Aligning words yourself
`--align` pins an alignment of your own. You give it some lines and a column, as `read` numbers
them. So `--align 13-14:1` keeps in line the words that cover column 1 of lines 13 and 14. The
column can be a letter inside each word, as in a mesostic. You can give `--align` more than once.

## What the reading misses
Words often line up by chance, so the reading is wary. What `read` doesn't list isn't held, even by
`--pin all`, and you aren't told if it's lost. It's known to miss eight things, and `--align` helps
with the first four.
- It misses a refrain in one column if its lines are more than four apart, and another phrase begins
  in that column between them. If the refrain begins in column 27 of lines 1 and 10,
  `--align 1,10:27` keeps it in line.
- It misses a repeated word whose punctuation differs, as with "morning," over "morning". Align the
  two.
- It misses a centered line that has a gap in it, and that line also parts the centered lines above
  it from those below. Align them all on a column in which each has a letter. The gap may still
  shrink, unless a second `--align` holds the words on its other side.
- It misses steps within a second voice, since only the starts of lines are steps. Align each line
  with the next, on a column in which both have a letter. That step then keeps its full size. This
  doesn't help if the two share no such column.

`--align` helps less with the other four, since it pins words and not gaps. If the words after the
gaps share a column, it keeps them in line, but a gap may still close to a single space.
- The reading misses one or two gaps that carry a voice's gutter on down the page.
- It misses a second channel that shares a gap with the first, as where a channel forks.
- It misses a channel if a short line, with no gap of its own, reaches partway into it. Two gaps
  only run into each other if the lines between leave white all the columns that they share.
- It misses a pause that's in no voice or channel, which may close to one space. `--align` only
  holds it open by way of another line, as when the words on both its sides are aligned with one
  phrase.

## When spacing changes
A poem can fit and still have its spacing spoiled, in two ways. The command names both on standard
error, after any list of what gave way. In this poem, one "window" stands over another, and the last
three lines have even steps of 8 columns.

    $ out/poemfit fit examples/window.txt --width 30 --pin align
       my          window
    the long grey  window
        and all the rain behind it


    the nurse
      walks by
         and hums
    poemfit: to fit in 30 columns, some spacing changed:
      line 1: "my" and "window" were pulled apart
      lines 6-8: the even steps of steps-1 came out uneven

- Two words are pulled apart if they had one column between them, and now have more. Each such pair
  is listed, in reading order.
- Steps come out uneven if two in a row were the same size, and now are not. That can happen even if
  they're pinned, since other lines may have to begin between theirs. They're listed in the order of
  `read`, unless they were released or are already listed as having given way.

A *stair* is a run of even steps. Stairs are *like* each other if they had one size of step, and
share margins. Like stairs all stay even if some one size fits them, once the relationships are held
and the gaps have two columns. But there's a limit for unlike stairs. Each stair, or set of like
stairs, takes its size in turn, and doesn't change it to suit a later one. So a later one can come
out uneven though there's room, and you're told. Releasing the earlier stair, or trying another
width, may mend it.

## Cutting a poem into cards
`--height 8` lays the poem out on cards of at most 8 lines. It's fitted to the width first, so each
word keeps its column. Between cards goes a form feed (U+000C), which `cat -v` shows as `^L`. Blank
lines are dropped from the top and bottom of each card, and the others count in its height.

    $ out/poemfit fit examples/night-ward.txt --width 44 --height 8 2> /dev/null | cat -v
    Night Ward

    the trolley
                comes softly
                             down the hall
    ^LI am awake                I am asleep
    counting the tiles        counting the boats
    one lamp                  one moon
                              and the tide
    holds on                  lets go
    ^Lbreathe in              and wait
    breathe out slowly          and wait
    again               and here is morning
                                    morning

`--cut 7,13` begins cards at those lines, and can be repeated. More cuts are only made for
`--height`. A line that's blank, isn't in the poem or is its first with words is refused.

If there's more than one card, they're listed on standard error, after any other messages. A row
names every relationship that the cut before its card goes through: your `--align`s first, and then
in the order of `read`.

    $ out/poemfit fit examples/night-ward.txt --width 44 --height 4 --cut 3 > cards.txt
    poemfit: the poem is on 5 cards:
      card 1: line 1
      card 2: lines 3-5
      card 3: lines 7-9
      card 4: lines 10-11; begins inside a stanza; cuts voices-1
      card 5: lines 13-16

A cut is *inside a stanza* if the lines on both sides of it have words. It *goes through* a
relationship if it falls between its first line and its last, even if that one gave way. Margins and
whatever is released don't count. Only a `--cut` may go through a pin. Of the ways that are left,
these choose, in order. A relationship counts once for each cut through it.
1. The fewest relationships cut inside stanzas.
2. The fewest cuts inside stanzas.
3. The fewest relationships cut between stanzas.
4. The fewest cards.
5. The most even cards: the smallest sum of the squares of their heights.
6. The tallest first card, then the tallest second, and so on.

If the pins hold more lines together than a card has, no poem is printed. The height that you're
given allows for your own cuts. If the poem is too wide as well, that refusal comes first.

    $ out/poemfit fit examples/night-ward.txt --width 44 --height 4 --pin all
    poemfit: the poem doesn't fit on cards of 4 lines.
    These pins make it too tall:
      voices-1  lines 7-11  a parallel voice runs down column 37: "I", "counting", "one" and 2 more
    The shortest height that works is 5.

## Numbering the cards
With `--number`, each card ends with an empty line and then its number, flush right on the page. A
poem that goes on one card gets no number, and is printed as it is without the option.

    $ out/poemfit fit examples/night-ward.txt --width 44 --height 8 --number 2> /dev/null | cat -v
    Night Ward

    the trolley
                comes softly
                             down the hall

                                          1 of 3
    ^LI am awake                I am asleep
    counting the tiles        counting the boats
    one lamp                  one moon
                              and the tide
    holds on                  lets go

                                          2 of 3
    ^Lbreathe in              and wait
    breathe out slowly          and wait
    again               and here is morning
                                    morning

                                          3 of 3

Those two lines count in `--height`, so numbering can move the cuts, or take more cards. If there's
no room for them, no poem is printed.

    $ out/poemfit fit examples/night-ward.txt --width 44 --height 6 --pin all --number
    poemfit: the poem doesn't fit on cards of 6 lines.
    A card's number takes 2 lines.
    These pins make it too tall:
      voices-1  lines 7-11  a parallel voice runs down column 37: "I", "counting", "one" and 2 more
    The shortest height that works is 7.

A page that's narrower than the last number is refused too. `2 of 2` takes 6 columns, and `10 of 10`
takes 8.

## Exit codes
The exit code is 0 if the poem was printed, 1 if it's too wide or too tall, 2 for a wrong option or
input that can't be read, and 3 if the poem, the list of cards, or a message about what gave way or
changed, couldn't be written. A closed pipe, as with `| head`, ends it with 141.

## What's proved, and what's tested
**In short,** it's proved that `fit` prints all your words unchanged and on their own lines, within
the page and the cards that you asked for. It's also proved that it keeps what you pin, and that a
line that began to the right of another still does. Measuring columns, finding the relationships,
sharing out the space, choosing the best cuts and wording the messages are only tested. A proof
covers every poem, and a test covers only those that were tried.

In detail, the proofs start from the columns that were measured for the words, and the relationships
that were found. They leave two things to the tests:
- **Refusals.** The parts that decide on a refusal are proved. That the command refuses only when
  they say so, and doesn't crash, is only tested.
- **Messages.** The lists, widths and heights below are proved to be worked out correctly. That a
  message then says just what was worked out is only tested.

**Proved of the words**
- Every word is printed unchanged, in order and on the line that it was on. A word is whatever
  stands between white space, unless it's all invisible. A refused poem isn't printed at all.
- The poem fits the page, and no two words run together. A line that began to the right of another
  still does.
- A poem that already fits keeps each word in its column, and nothing gives way.
- No phrase is pulled apart if there's a way to keep them all whole.

**Proved of the relationships**
- `--pin` and `--release` apply as described above. A name is refused just when it's unknown, or is
  given to both.
- An `--align` that's accepted has just the words that cover its column on its lines. It's pinned
  unless you release it, by its name or as `own`.
- A relationship keeps what the table above says, unless you release it or it gives way. A pinned
  one never gives way. But if a stair's steps are all one size and some of its lines overlap, none
  of them counts as dropping from the end of another. src/meaning.stet has the exact terms.
- A relationship gives way only if there's no room for it beside the pins, the phrases that stayed
  whole and the earlier relationships that were held. Nothing gives way at the width that you're
  then given, or at any wider one.
- A poem is refused for its width only if no placing of its words fits, with the pins held, the
  words apart and the indents in order, or if the chosen cards' numbers are too wide. The width that
  you're then given is the narrowest with room for both the words and the numbers.

The room that the program sets aside for a channel is proved to be enough. That it's no more than
the channel needs is only tested. Where there's a channel, those last two rules take it on trust.

**Proved of the cards**
- The cards have every line of words exactly once, in order, with a form feed between each card and
  the next. None begins or ends with a blank line, or is taller than `--height`, even with a number.
- Each `--cut` begins a card. Without `--height`, there are no other cuts.
- No pin but a margin is split between cards, except by a `--cut`.
- With `--number`, each of several cards ends with an empty line, and then its true place and the
  count of cards. The number fits the page and ends in its last column. Nothing else is added.
- A poem that can go on one card does, and has no number.
- A poem is refused for its height only if no way of cutting it works. The height that you're then
  given is the shortest that works.

**Proved of what you're told.** If there's any of these to tell, the command only succeeds once a
message about it has been written. Each list is complete, and has nothing that didn't happen.
- One list has the relationships that gave way.
- One has the changes of spacing that are described above, each once and in order.
- One has the cards, if there are several, and the relationships that each cut goes through.

**Only tested.** The jobs below are tested on examples, and for the most part on random poems at
every width too. Those have tabs, wide and invisible characters, accents, two voices, winding
channels and `--align`s. AGENTS.md says where the tests are.
- Reading the command line and the file.
- Measuring columns and telling which characters are invisible, which rely on the Unicode library.
- That the three blank characters get the same answer as plain spaces. Only that they divide words
  is proved.
- Which texts, `--align`s and `--cut`s are refused.
- Finding relationships, naming them and putting them in order, and all of `read`. Random poems
  check that nothing nearby hides a center or a channel, and that no alignment that's found ties two
  words of a voice, or two stanzas that it's a margin of.
- That a channel's straight stretches stay two columns wide, what's left of a relationship that gave
  way, and sharing out the space.
- Keeping stairs even. Random like stairs are compared with every size of step that they could have.
- That the cuts are the best by the six rules, and that cutting and numbering move no word from the
  column that it would have had. Random poems are compared, at every height, with a model that tries
  every way.
- How wide the numbers are taken to be for a poem that's too tall, or once pins are released.
- Which lines and pins a refusal blames, and the exit codes.

## Speed
Most poems of 10,000 lines take under half a second. Time grows with the square of the length where
thousands of steps have to give way, or one line has thousands of gaps. A poem of 10,000 dropped
lines with eight words each took about 4 seconds.

Cutting 10,000 lines into cards adds about a tenth of a second at most, unless thousands of
relationships have to be named at every cut. That time grows with the length times the height, so
100,000 lines on cards of 99,999 took 8 seconds.

Numbering adds no time to speak of, but each number's line is as long as the page is wide. So with a
`--width` in the billions, it can run out of memory, and end with exit code 102.
