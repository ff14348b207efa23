# Notes

## Open questions
None.

## Rules that must always hold
1. Every character fits the same cell and sits on the same baseline, kept and hand-drawn ones too.
2. A trait that I've locked never changes, even to keep characters apart. When I go back, the lock
   wins over the ancestor's setting.
3. In every alphabet that I'm shown or can save, any two characters differ by at least three pixels,
   however far one is moved sideways. That includes kept and hand-drawn ones.
4. There's always a variation on offer, and it differs from A in at least one pixel that I can see
   on the screen. A keep, release or lock that would leave nothing to vary is refused.
5. Changes get finer as my taste settles.
6. I never lose an alphabet that I picked by going back, or one that I saved by saving again.
7. A is my favorite so far, and B is a variation of it.
8. `q` never drops an unsaved alphabet that I've picked or newly mixed since my last save without
   asking me first.
9. A bold italic alphabet keeps every rule that the others do: the cell, the baseline, open bowls,
   and three pixels between any two characters. The bowls and gaps that I draw are my business.
10. Enter only brings back an alphabet whose preview is on the screen.
11. A kept character never changes by a pixel until I release it, in A, B, previews or saves.
12. Any file that the toy saves opens again with the same traits, pixels and kept characters.
13. A file that I open is never changed or repaired.
14. No key that I type into the text ever picks, locks, keeps, saves or quits, apart from Ctrl-C.
15. Paging shows every letter and digit of my text, in order, in each alphabet's own pixels.
16. In every alphabet on offer, a k that the traits draw has a gap between its stem and its leg.
17. Going straight back after a pick of B leaves the changes exactly as fine as they were before it.

## Other rules
- A variation is at most 7 notches from the favorite at first. That falls by one for every two picks
  of A or four of B, down to 1. It's exceeded only if nothing legible is that near.
- Within that limit, every legible variation comes up for a pick before any comes round again.
  Settings that show the same pixels, with kept characters in place, count as one variation.
- Locking a trait gives B that setting too, even if that makes it one that has already come up. B is
  replaced if it would then be illegible, or just like A.
- Unlocking keeps B, unless it's beyond the limit on change. Then B is chosen again.
- A lock holds a trait's setting, and not its pixels. A crowded character, such as a bold m, may be
  condensed, thinned, left upright or have its serifs trimmed.
- k's gap is a blank in row 12 or 13. A black k goes without the foot on its stem, which would fill it.
- A heavy m and w stay upright in a leaning or an italic alphabet, while the other characters slant.
- After `k`, keys other than a lowercase letter, a digit, Esc and Ctrl-C leave the question open.
- Keeping a character isn't a new generation. B takes it too, and is chosen again if it's then
  illegible or just like A, or if it's beyond the limit and the keep makes a nearer one legible.
- Releasing redraws the character from A's traits, which is a new generation if its pixels change.
  B is chosen again. If A would be illegible, nothing changes, and the first fault found is named.
- Kept characters are listed under the specimens, from 24 rows up. In the history, that line takes
  one of the list's four rows.
- Going back restores the ancestor's pixels, but my present locks and kept characters win. Any other
  character that the ancestor's own traits don't draw is kept again. It's a new generation, unless
  both its settings and its pixels are the favorite's.
- If that would be illegible, the nearest legible settings come back, as the preview shows. If there
  are none, or nothing would be left to vary, "This generation can't come back" replaces the preview,
  and Enter is ignored.
- Going back restores the limit on change, with its progress toward the next fall, as it stood just
  before the pick, release or return that took me out of that generation. That's so even if A stays
  the same. Enter on the present generation leaves both alone.
- While I'm choosing, `t` asks for a text on the top line, which starts empty and scrolls if it's too
  narrow. It takes up to 40 lowercase letters, digits and spaces, typed or pasted. Backspace removes
  the last, and so does Ctrl-H, which some terminals send for it. Enter sets the text, Esc cancels and
  Ctrl-C quits. All else is ignored, even Ctrl-Z.
- My text replaces the sample in A, B and previews, from its first page. Spaces at its ends are
  dropped, and a run of them counts as one. A blank text brings back the built-in sample's first page.
- Setting a text changes nothing but what the specimens show. It isn't saved, and never makes `q` ask.
- My text wraps at the specimen's whole width. Only if A and B draw a page of it alike does the
  "changed" character appear, in the last cell of the first line that leaves it free. If none does,
  the last line's last word, or the last letter of its only word, moves to an extra page. A pick made
  there returns to the page that it came from.
- If that extra page goes away while I'm on it, a keep that brings it back turns to it again.
- A key such as Delete whose bytes lag behind its Esc byte counts as Esc, and then as other keys.
- The preview opens on its page that holds the place in the text where A's and B's page begins, even
  if that's an extra page. If they have no room, it's the page that they'd show at the nearest size
  that fits. Space pages on from there, in the preview only.
- Esc from the history leaves A and B on the page they were showing, and Enter leaves them on the page
  that a pick would.
- Picks are ignored while the terminal is too small for both specimens (under 20 by 23).
- Where there's no room for the history's preview (under 20 by 16), it says "Enlarge the terminal to
  see this generation.", as far as that fits, and Enter is ignored. The arrows and Esc still work.
- If A is unsaved, `q` asks "Your favorite isn't saved", and there `s` saves A and quits.
- Otherwise, if an alphabet that I've picked with `b` since my last save (or since the start) is
  unsaved, `q` asks "Your latest picks aren't saved", and there `s` does nothing. In either question,
  `q` quits anyway and Esc stays. Straight after a save that succeeded, `q` quits at once.
- If going back or releasing makes an alphabet that matches no earlier generation in both settings and
  pixels, it's newly mixed, and `q` treats it as one that I picked with `b`.
- An alphabet is unsaved unless both its settings and its pixels match the starting alphabet, or one
  saved in this session. Which characters are kept doesn't count. A save that failed isn't a save.
- Closing the terminal quits without asking.
- An opened file is the starting alphabet and generation 1, with no locks and a limit of 3 notches.
  The history lasts for one session.
- A file has to be in the saved form, apart from one byte-order mark at its very start, Windows line
  ends and missing or extra line ends at the end. So a `kept` line lists at least one character, each
  once, in the grids' order. Only a file's first fault is reported.
- The refusal of a file that leaves nothing to vary always ends "(editing a trait doesn't redraw the
  grids)", whatever I edited.
- An older file's solid k opens as a kept character, like any edited grid. So that file is refused if
  the other 35 are kept too.
- A file can't be piped in to `--open`.
- `--open` follows links, except one named `alphabet-*.txt` in the working folder. That's refused,
  with an extra line about the program's limits. The file opens by its own path.
