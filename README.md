# poemfit

Fits a spatial poem to a narrower page, such as a bedside card. It reads the poem for stepped lines,
aligned words, parallel voices and white channels, and shrinks the free space while it holds them.
No word is changed or moved to another line. Print the result in a fixed-width font.

Build it with `stet release -o out/poemfit`. Both commands take a text file, or standard input.

## Fitting a poem
This poem is 54 columns wide.

    $ out/poemfit fit examples/night-ward.txt --width 44
    Night Ward

    the trolley
                comes softly
                             down the hall

    I am awake                I am asleep
    counting the tiles        counting the boats
    one lamp                  one moon
                              and the tide
    holds on                  lets go

    breathe in              and wait
    breathe out slowly          and wait
    again               and here is morning
                                    morning

## Seeing its relationships
`read` prints the poem with its lines and columns numbered, and then names what it found.

    $ out/poemfit read examples/night-ward.txt | tail -n 5
      margin-1   lines 1, 3, 7-9 and 2 more  these lines begin in column 1
      voices-1   lines 7-11                  a parallel voice runs down column 37: "I", "counting", "one" and 2 more
      align-1    lines 15-16                 "morning" and "morning" begin in column 41
      steps-1    lines 3-5                   "the", "comes" and "down" step to the right
      channel-1  lines 13-15                 a white channel runs down before "and", "and" and "and"

| Kind | What it is | What holding it keeps |
|-|-|-|
| `margin` | Lines that begin in the same column | They still do |
| `voices` | A column of phrases beside other text | Its margin, and a gutter of two columns |
| `align` | Words that begin in the same column | They still do |
| `ends` | Phrases that are flush right | They still end together |
| `center` | Lines that are centered on each other | They still are |
| `steps` | Lines that each begin further to one side | A line that drops from the end of another still does. Other steps don't shrink below two columns |
| `channel` | Gaps that run into each other down the page | It stays open, and straight where it was |

## Pinning and releasing
Each relationship is held if there's room. If there isn't, it gives way, and the command says so
on standard error. Kinds nearer the top of the table get room first.

    $ out/poemfit fit examples/night-ward.txt --width 40 > card.txt
    poemfit: to fit in 40 columns, 1 relationship gave way:
      steps-1  lines 3-5  "the", "comes" and "down" step to the right
    Nothing gives way at 44 columns.

- `--pin steps-1` never lets it give way.
- `--release voices-1` doesn't hold it at all.
- Both take names, kinds or `all`, with commas between them. The most specific wins, so
  `--pin all --release steps` pins everything but the steps.
- `--align 13-14:1` pins an alignment of your own: the words that cover column 1 of lines 13 and 14.
  It can be a letter inside each word, as in a mesostic.

If the pins or the words themselves are too wide, no poem is printed.

    $ out/poemfit fit examples/night-ward.txt --width 40 --pin all
    poemfit: the poem doesn't fit in 40 columns.
    These pins make it too wide:
      voices-1  lines 7-11  a parallel voice runs down column 37: "I", "counting", "one" and 2 more
      steps-1   lines 3-5   "the", "comes" and "down" step to the right
    With steps-1 released, it fits in 40 columns.
    The narrowest width that works is 44.

The exit code is 0 if the poem was printed, 1 if it's too wide, 2 for a wrong option or input that
can't be read, and 3 if output was lost.

## What's proved, and what's tested
The proofs are about the columns that are chosen for the words, given the words and relationships
that were read.

- **Proved:** a poem is refused only if no placing of its words fits the page, keeps the pins, keeps
  each line's words in order and apart, and keeps each line right of those that it began right of.
  Such a placing exists at the width that the refusal gives, and at no narrower one.
- **Checked on every run:** a fitted poem meets those same conditions. The check is proved to imply
  them, and the command would crash before it printed a poem that failed it.
- **Proved:** the relationships that are said to have given way are exactly the held ones whose
  conditions the columns don't meet.
- **Proved:** an alignment's conditions are met just when its words all move by the same amount.
  Giving each alignment the right words, and the conditions for steps, channels and a voice's gutter,
  are only tested.
- **Only tested,** on examples and on random poems at every width: reading the text and writing it
  with every word unchanged on its line, finding relationships, choosing which gives way, sharing
  out the space, leaving a poem that fits as it was, the options, the messages, and that the command
  doesn't crash.

Most poems of 10,000 lines take under half a second. Time grows with the square of the length where
thousands of steps have to give way, or one line has thousands of gaps. A poem of 10,000 dropped
lines with eight words each took about 4 seconds.
