# Notes

## Open questions
- **Are both specimens new?** The spec doesn't say. Here A is her favorite so far and B is a
  variation of it, so that no choice forces her to give up an alphabet that she likes.
- **What if an ancestor differs in a locked trait?** The lock wins, since a locked trait "never
  changes". The ancestor comes back with the locked setting.
- **What if she locks everything?** Then two specimens couldn't differ, so the lock that would leave
  nothing to vary is refused.

## Rules that must always hold
1. Every character fits the same cell and sits on the same baseline.
2. A trait that I've locked never changes, even when I go back to an ancestor.
3. No alphabet that I'm offered draws two characters identically, and easily confused ones stay apart.
4. The two specimens differ in at least one pixel that I can see on the screen.
5. Changes get finer as my taste settles.
6. I never lose an alphabet that I picked by going back, or one that I saved by saving again.
