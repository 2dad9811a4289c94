# Notes

## Open questions about the spec
- **What happens to a relationship that's neither pinned nor released, when the page is too narrow
  for it?** The spec says that relationships are held, but only promises that *pinned* ones stay
  exact, and only refuses a poem that can't fit "under those conditions". So an unpinned one is held
  whenever there's room. Otherwise it gives way, the poem is still printed, and the command names
  it. `--pin all` makes the command refuse instead.

## Rules that must always hold
1. No word of mine is changed, dropped, reordered or moved to another line, and no two run together.
2. A printed poem is never wider than the card.
3. What I pin stays exact.
4. A line that began to the right of another still does, whatever I release.
5. My poem is refused only if it can't fit under rules 1 to 4, and then the width that I'm given
   works, and no narrower one does.
6. Unless I release it, no relationship is lost without my being told.
7. A poem that already fits keeps its spacing.
