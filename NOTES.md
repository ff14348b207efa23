# Notes

## Open questions
1. **Should a lock hold what a trait looks like?** It holds only the setting. With wide locked, a
   black alphabet can have just 6 characters that differ from normal width. With a short reach locked,
   thick bars lengthen tails from 2 pixels to 3. Leaving those out would take alphabets off offer.
2. **Should quitting protect more?** Ctrl-C never asks, and `q` only asks about A. So going back to
   generation 1 and pressing `q` drops the whole history unasked. Both could ask.
3. **Should italic come in bold or black?** It never does, as m has no room, so locking italic also
   holds the weight at light. A heavy m and w could stay upright, as they do when leaning.
4. **Should Enter go back when there's no room for the preview?** Under 20 by 16 the preview is
   blank, and Enter still works. It could be ignored there, as picks are.

## Rules that must always hold
1. Every character fits the same cell and sits on the same baseline.
2. A trait that I've locked never changes, even to keep characters apart. When I go back, the lock
   wins over the ancestor's setting.
3. In every alphabet that I'm shown or can save, any two characters differ by at least three pixels,
   with one moved sideways to where they overlap best.
4. There's always a variation on offer, and it differs from A in at least one pixel that I can see
   on the screen. The lock that would leave nothing to vary is refused.
5. Changes get finer as my taste settles.
6. I never lose an alphabet that I picked by going back, or one that I saved by saving again.
7. A is my favorite so far, and B is a variation of it.

## Other rules
- A variation is at most 7 notches from the favorite at first. That falls by one for every two picks
  of A or four of B, down to 1. It's exceeded only if nothing legible is that near.
- Within that limit, every legible variation comes up for a pick before any comes round again.
  Settings that draw the same pixels count as one variation.
- Locking a trait gives B that setting too, even if that makes it one that has already come up. B is
  replaced if it would then be illegible, or just like A.
- Unlocking keeps B, unless it's beyond the limit on change. Then B is chosen again.
- A lock holds a trait's setting, and not its pixels. A crowded character, such as a bold m, may be
  condensed, thinned, left upright or have its serifs trimmed.
- Going back adds the ancestor as a new generation, unless it's already the favorite, and restores
  how fine the changes were then. If the locks would make it illegible, the nearest legible alphabet
  comes back, as the preview shows.
- Picks are ignored while the terminal is too small for both specimens (under 20 by 23).
- `q` asks first if the favorite is unsaved, unless it's the starting alphabet. Ctrl-C doesn't ask.
- The history lasts for one session, and a saved file can't be loaded again.
