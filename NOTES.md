# Notes

## Open questions
None.

## Rules that must always hold
1. Every character fits the same cell and sits on the same baseline.
2. A trait that I've locked never changes, even to keep characters apart. When I go back, the lock
   wins over the ancestor's setting.
3. In every alphabet that I'm shown or can save, any two characters differ by at least three pixels,
   with one moved sideways to where they overlap best.
4. There's always a variation on offer, and it differs from A in at least one pixel that I can see
   on the screen. The lock that would leave nothing to vary is refused.
5. Changes get finer as my taste settles.
6. I never lose an alphabet that I picked by going back, or one that I saved by saving again.
7. A is my favorite so far, and B is a variation of it.
8. `q` never drops an unsaved alphabet that I've picked since my last save without asking me first.
9. A bold italic alphabet keeps every rule that the others do: the cell, the baseline, open bowls,
   and three pixels between any two characters.
10. Enter only brings back an alphabet whose preview is on the screen.

## Other rules
- A variation is at most 7 notches from the favorite at first. That falls by one for every two picks
  of A or four of B, down to 1. It's exceeded only if nothing legible is that near.
- Within that limit, every legible variation comes up for a pick before any comes round again.
  Settings that draw the same pixels count as one variation.
- Locking a trait gives B that setting too, even if that makes it one that has already come up. B is
  replaced if it would then be illegible, or just like A.
- Unlocking keeps B, unless it's beyond the limit on change. Then B is chosen again.
- A lock holds a trait's setting, and not its pixels. A crowded character, such as a bold m, may be
  condensed, thinned, left upright or have its serifs trimmed.
- A heavy m and w stay upright in a leaning or an italic alphabet, while the other characters slant.
- Going back adds the ancestor as a new generation, unless it's already the favorite, and restores
  how fine the changes were then. If the locks would make it illegible, the nearest legible alphabet
  comes back, as the preview shows.
- Picks are ignored while the terminal is too small for both specimens (under 20 by 23).
- Where there's no room for the history's preview (under 20 by 16), it says "Enlarge the terminal to
  see this generation.", as far as that fits, and Enter is ignored. The arrows and Esc still work.
- If A is unsaved, `q` asks "Your favorite isn't saved", and there `s` saves A and quits.
- Otherwise, if an alphabet that I've picked with `b` since my last save (or since the start) is
  unsaved, `q` asks "Your latest picks aren't saved", and there `s` does nothing. In either question,
  `q` quits anyway and Esc stays. Straight after a save that succeeded, `q` quits at once.
- An alphabet is unsaved until one with its nine settings has been saved in this session. The starting
  alphabet never counts as unsaved, and a save that failed isn't a save.
- The history lasts for one session, and a saved file can't be loaded again.
