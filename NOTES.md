# Notes

## Open questions
- **Should a channel pass a short line that reaches partway into it?** Below, a white column runs
  through three gaps, but there's no channel, since line 2 stands in some of the columns that the
  first two share. The ticket speaks of other gaps, and wants other poems read as before, so this is
  left as it was, and added to README.md's misses.

      I wait                    for the morning
      the nurse comes
      and then                     the night
      ends                        in rain

## Rules that must always hold
1. No word of mine is changed, dropped, reordered or moved to another line, and no two run together.
2. A printed poem is never wider than the card, and nor is a card's number.
3. What I pin stays exact.
4. A line that began to the right of another still does, whatever I release.
5. My poem is refused for its width only if it can't fit under rules 1 to 4, or the page is too
   narrow for the chosen cards' numbers. No worse way of cutting is tried for its shorter numbers.
   The width that I'm then given works, and no narrower one does.
6. Unless I release it, no relationship is lost without my being told.
7. A poem that already fits keeps its spacing.
8. A relationship gives way only if there's no room for it beside what ranks higher, and nothing
   gives way at the width that I'm then told of.
9. If a fit succeeds, I've been told of every phrase that was pulled apart, and of all even steps
   that came out uneven unless I released them. I'm told of none that didn't happen.
10. A poem with Braille blanks or Hangul fillers (U+2800, U+3164, U+FFA0) gets the same answer as
    that poem with plain spaces in the same columns.
11. No card is taller than I asked, even with its number, and the cards in order have every line of
    words exactly once, as it's printed without `--height` and `--cut`.
12. Nothing that I pin, other than a margin, is split between cards unless I cut it myself. I'm told
    of every cut through a relationship that isn't a margin and that I haven't released.
13. My poem is refused for its height only if no way of cutting it works. The height that I'm then
    given works, and no shorter one does.
14. When I ask for numbers and my poem is printed on several cards, each card says truly which one
    it is and how many there are.
15. Numbering changes no word of my poem, and moves none to another column.
16. A centered stanza or a channel is never hidden by what happens to stand near it, apart from the
    misses that README.md lists.
17. No alignment that's found ties two words of one voice, or ties one stanza to another where their
    margin already does.
18. Like stairs that share margins stay even whenever one size of step fits them all, apart from the
    limit on unlike stairs that's given under Fitting.

## Other rules
### Reading the text
- Widths are a terminal's columns, so a Chinese character takes two and a combining accent none.
- A tab goes to the next multiple of 8. Any other white space, even a no-break space, separates
  words. All of it is written as plain spaces.
- An invisible character, such as a zero-width space, is kept if it's part of a word. On its own it
  isn't a word, and is dropped. A lone accent is a word, though it takes no columns.
- Blank lines are kept, except at the top and bottom of a card with `--height` or `--cut`. Spaces at
  the end of a line are dropped, and every line ends with LF.
- Text that isn't UTF-8, or has a control character or a Unicode line separator, is refused.

### Finding relationships
- A phrase is a run of words with single spaces between them. A wider space is a gap.
- A margin takes two lines, anywhere in the poem.
- An alignment takes two words, each at most four lines from the next that counts in its column,
  unless that's the same word. A word inside a phrase only counts if it's repeated directly over or
  under itself, or if a phrase hangs directly under it that doesn't begin a line of an even stair.
- An alignment is broken between two stanzas if it has the first word of a line in both. A stanza
  between them in which it has no such word stays with the upper one. A piece is only listed if it
  has two words or more, and they don't all begin lines. An `--align` is never broken.
- Voices, ends, centers and channels take three lines, each at most four lines from the next.
- Lines are centered if each one's middle is within half a column of the first's. Two such runs of
  lines that share a line are one center, so a title may join the stanza under it.
- Two gaps run into each other if they share some columns, and the lines between leave all of those
  white. Any three that do are a channel, unless one is already in a listed voice or channel.
- A gap is part of one voice or channel at most. Channels that go by the nearest gap below, and the
  widest overlap, have first choice.
- A voice needs two lines with text to its left. Voices that never share a line have to take turns
  between just two margins.
- A voice's gutter runs from the line before it to the line after it, wherever it was white.
- A voice's gutter isn't listed again as a channel, nor one step across it as steps. Those of its
  lines that it begins are still a margin.
- An alignment ties a word above or below a voice to the voice's nearest word, and stops there. Only
  that word counts when the alignment is broken between stanzas.
- Steps take three lines, or two if the second begins past the end of the first. They carry on over
  one blank line. If they're all one size and some lines overlap, no line counts as dropped.
- Names are numbered from the top of the poem within each kind, so an edit can change them. An
  unknown name is refused, and so is one that's both pinned and released. A kind that the poem has
  none of is accepted, and names nothing.
- An `--align` is named own-1, own-2 and so on, and `--release all` leaves it pinned.

### Fitting
- A phrase is only pulled apart if a pin leaves no other way to fit.
- Every straight stretch of a winding channel stays straight, even where two overlap. One that can't
  be made longer keeps two columns, if it had them.
- A gap may grow, if that's what holds a relationship.
- Within a kind, the relationship that begins higher in the poem gets room first.
- When a relationship gives way, as much of it as fits is kept, unless it's steps. Each word of an
  alignment lines up with the highest of the others that it has room to.
- Even steps stay even, and no larger than they were, if there's still room once the relationships
  are held, the gaps have two columns and the stairs before them have their sizes. Pinning them
  doesn't promise that.
- Like stairs had one size of step, to either side. They're a set if they share a margin, even by
  way of each other. A released stair is in no set.
- Stairs take their sizes in turn: the pinned ones first, and then from the top. If that leaves a
  set uneven, they start again, and each set takes one size before any other stair. That's only kept
  if it mends a set.
- The limit: a size is never changed to suit an unlike stair or another set, so those can come out
  uneven though there's room. I'm told when they do.
- Each gap keeps two columns where there's room. The rest of the space is shared in proportion among
  indents, gaps and right margins. A poem is never stretched to fill a wider page.

### Cutting into cards
- A relationship's first and last lines are those that `read` lists, so a cut just above or below a
  voice doesn't go through it, though its gutter runs a line further.
- `--cut` takes single lines, and not ranges. A wrong one is refused before the width or the height
  is looked at, and only the first is named.
- A refusal for height names the pins that tie together a stretch that's too tall. One that lies
  within a longer one is only named if such shorter pins make it too tall by themselves.
- If a numbered poem is too tall, its numbers are measured on the cards of the shortest height that
  works. So where both a width and a height are given in a refusal, they work together.

### Messages
- Where a word is quoted in a list, a character that overrides the direction of text is shown as
  U+FFFD. The printed poem keeps it.
