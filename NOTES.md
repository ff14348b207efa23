# Notes

## Open questions
None.

## Rules that must always hold
1. Every character fits the same cell and sits on the same baseline, whether it's bold italic, kept or
   hand-drawn.
2. A trait that I've locked never changes, even to keep characters apart, or when I go back.
3. Every alphabet that I'm shown or can save is legible, bold italic ones too. Any two characters differ
   by at least three pixels, however far one is moved sideways, and that includes kept and hand-drawn
   ones. In those that the traits draw, bowls are open, and a k has a gap between its stem and its leg.
   The bowls and gaps that I draw are my business.
4. A is my favorite so far, and B is always a variation of it that differs in at least one pixel that I
   can see on the screen. A keep, release or lock that would leave nothing to vary is refused.
5. Changes get finer as my taste settles.
6. Going back never loses an alphabet that I picked, and only brings back one whose preview is on the
   screen. Going straight back after a pick of B leaves the changes exactly as fine as they were.
7. `q` never drops an unsaved alphabet that I've picked or newly mixed since my last save without
   asking me first.
8. A kept character never changes by a pixel until I release it, in A, B, previews or saves.
9. Any file that the toy saves opens again with the same traits, pixels and kept characters.
10. Saving again never loses an alphabet that I saved, and a file that I open is never changed or
    repaired.
11. No key that I type into the text ever picks, locks, keeps, saves or quits, apart from Ctrl-C.
12. Paging shows every letter and digit of my text, in order, in each alphabet's own pixels.

## Other rules
These are the ones that neither SPEC.md nor README.md gives.

### Locking and keeping
- Locking a trait gives B that setting too, and B is chosen again if it's then illegible or just like A.
  Unlocking only has B chosen again if it's beyond the limit.
- A bold or black m and w stay upright in a leaning alphabet, as they do in an italic one.
- After `k`, a paste or any key but a lowercase letter, a digit, Esc or Ctrl-C leaves the question open.
- Keeping a character isn't a new generation. B takes it too, and is chosen again if it's then illegible
  or just like A, or if it's beyond the limit and the keep makes a nearer one legible.
- A release is a new generation if it changes A's pixels, and B is chosen again. One that's refused as
  illegible names the first fault found.
- Kept characters are listed under the specimens, from 24 rows up. In the history, that line takes one
  of the list's four rows.

### Going back
- The history lasts for one session. Locks and `q` work in it, but `a`, `b`, `k`, `t`, `w` and `s` don't.
- Going back is a new generation, unless both its settings and its pixels are A's. It restores the limit
  either way, but Enter on the present generation leaves the limit and its progress alone.
- The preview's title says if locks or kept characters adjust it, and names the locks if both do.
- Esc leaves A and B on the page they were showing, and Enter leaves them on the page that a pick would.

### The text
- `t` asks on the top line, which starts empty and scrolls if it's too narrow. It takes a paste as typing,
  and Ctrl-H as Backspace. Any key that it has no use for is ignored, even Ctrl-Z.
- Spaces at my text's ends are dropped, and a run of them counts as one. Setting a text, even a blank
  one, turns to the first page and changes nothing else, so it never makes `q` ask.
- The changed character takes the last cell of the first line that leaves it free. If none does, the last
  line's last word moves to the extra page, or its last letter if it's all one word.
- A pick on an extra page returns to the page that it came from, and `h` there opens at what was moved.

### Small terminals
- Under 20 by 23 there's no room for A and B, so picks are ignored, but the other keys work. `h` opens at
  the page that A and B would show at the nearest size that fits.
- With no room for the preview, the history says "Enlarge the terminal to see this generation.", as far
  as that fits. The arrows and Esc still work.

### Quitting
- If A is unsaved, `q` asks "Your favorite isn't saved", and there `s` saves A and quits. If only an
  earlier pick or mixture is, it asks "Your latest picks aren't saved", and there `s` does nothing. In
  either question, `q` quits anyway and Esc stays.
- An alphabet is unsaved unless both its settings and its pixels match the starting alphabet, or one
  saved in this session.

### Opening a file
- A file may have missing or extra line ends at its end. A `kept` line lists at least one character, each
  once, in the grids' order.
- The refusal of a file that leaves nothing to vary always ends "(editing a trait doesn't redraw the
  grids)", whatever I edited. An older file with a solid k is refused so if the other 35 are kept.
- `--open` follows links, except one named `alphabet-*.txt` in the working folder. That's refused,
  with an extra line about the program's limits. The file opens by its own path.
