# Notes

## Rules that must always hold
1. No word of mine is changed, dropped, reordered or moved to another line, and no two run together.
   Cutting and numbering move none to another column: the cards in order have every line of words
   exactly once, as it's printed without `--height`, `--cut` and `--number`.
2. A fitted poem is never wider than the page, and nor is a card's number. No card is taller than I
   asked, even with its number.
3. What I pin stays exact. Unless it's a margin, or I cut it myself, it isn't split between cards.
4. A line that began to the right of another still does, whatever I release.
5. My poem is refused for its width only if no placing of its words keeps rules 1 to 4, or the page
   is too narrow for the chosen cards' numbers. No worse way of cutting is tried for its shorter
   numbers. The width that I'm then given works, and no narrower one does.
6. My poem is refused for its height only if no way of cutting it works. The height that I'm then
   given works, and no shorter one does.
7. A poem that already fits keeps its spacing.
8. A relationship gives way only if there's no room for it beside what ranks higher, and nothing
   gives way at the width that I'm then told of.
9. Unless I release it, I'm told of every relationship that's lost, and of every cut through one
   that isn't a margin.
10. If a fit succeeds, I've been told of every phrase that was pulled apart, and of all even steps
    that came out uneven unless I released them. I'm told of none that didn't happen.
11. When I ask for numbers and my poem is printed on several cards, each card says truly which one
    it is and how many there are.
12. A poem with Braille blanks or Hangul fillers (U+2800, U+3164, U+FFA0) gets the same answer as
    that poem with plain spaces in the same columns.
13. A centered stanza or a channel is never hidden by what happens to stand near it, apart from the
    misses that README.md lists.
14. No alignment that's found ties two words of one voice, or ties one stanza to another where their
    margin already does.
15. Like stairs that share margins stay even whenever one size of step fits them all, apart from the
    limit on unlike stairs that README.md gives.

## Other rules
### Reading the text
- Widths are a terminal's columns, so a Chinese character takes two and a combining accent none.
- A tab goes to the next multiple of 8. Any other white space, even a no-break space, separates
  words. All of it is written as plain spaces.
- An invisible character, such as a zero-width space, is kept if it's part of a word, and is dropped
  if it stands alone. A lone accent is a word, though it takes no columns.
- Without `--height` or `--cut`, every blank line is kept. Spaces at the end of a line are dropped,
  and every line ends with LF.
- Text that isn't UTF-8, or has a control character or a Unicode line separator, is refused.

### Finding relationships
- A margin takes two lines, anywhere in the poem.
- An alignment takes two words, each at most four lines from the next that counts in its column,
  unless that's the same word. A word inside a phrase only counts if it's repeated directly over or
  under itself, or if a phrase hangs directly under it that doesn't begin a line of an even stair.
- An alignment is broken between two stanzas if it has the first word of a line in both. A stanza
  between them in which it has no such word stays with the upper one. A piece is only listed if it
  has two words or more, and they don't all begin lines. An `--align` is never broken.
- An alignment ties a word above or below a voice to the voice's nearest word, and stops there. Only
  that word counts when the alignment is broken between stanzas.
- Voices, ends, centers and channels take three lines, each at most four lines from the next.
- Lines are centered if each one's middle is within half a column of the first's. Two such runs of
  lines that share a line are one center, so a title may join the stanza under it.
- Any three gaps that run into each other are a channel, unless one is already in a listed voice or
  channel. A gap is part of just one. Channels that go by the nearest gap below, and the widest
  overlap, have first choice.
- A voice needs two lines with text to its left. Voices that never share a line have to take turns
  between just two margins. The lines that a voice begins are a margin too.
- A voice's gutter runs from the line before it to the line after it, wherever it was white. One
  step across it isn't listed as steps.
- Steps take three lines, or two if the second begins past the end of the first. They carry on over
  one blank line.
- Names are numbered from the top of the poem within each kind, so an edit can change them. An
  `--align` is named own-1, own-2 and so on. A kind that the poem has none of is accepted, and names
  nothing.

### Fitting
- A phrase is only pulled apart if a pin leaves no other way to fit.
- Every straight stretch of a winding channel stays straight, even where two overlap. One that can't
  be made longer keeps two columns, if it had them.
- A gap may grow, if that's what holds a relationship.
- Within a kind, the relationship that begins higher in the poem gets room first.
- When a relationship gives way, as much of it as fits is kept, unless it's steps. Each word of an
  alignment lines up with the highest of the others that it has room to.
- Even steps stay even, and no larger than they were, if there's still room once the relationships
  are held, the gaps have two columns and the stairs before them have their sizes.
- Like stairs may step to either side. They're a set if they share a margin, even by way of each
  other. A released stair is in no set.
- The pinned stairs take their sizes first, and then the others from the top. If that leaves a set
  uneven, they start again, and each set takes one size before any other stair. That's only kept if
  it mends a set.
- Each gap keeps two columns where there's room. The rest of the space is shared in proportion among
  indents, gaps and right margins. A poem is never stretched to fill a wider page.

### Cutting into cards
- A relationship's first and last lines are those that `read` lists, so a cut just above or below a
  voice doesn't go through it, though its gutter runs a line further.
- `--cut` takes single lines, and not ranges. A wrong one is refused before the width or the height
  is looked at, and only the first is named.
- A refusal for height names the pins that tie together a stretch that's too tall. One that lies
  within a longer one is only named if such shorter pins make it too tall by themselves.
- If a numbered poem is too tall, its numbers are measured on the cards of the shortest height that
  works. So where both a width and a height are given in a refusal, they work together.

### Messages
- Where a word is quoted in a list, a character that overrides the direction of text is shown as
  U+FFFD. The printed poem keeps it.
