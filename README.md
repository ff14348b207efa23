# Breed a Pixel Alphabet

A terminal toy that grows a fixed-width pixel typeface, a to z and 0 to 9, from your choices between
two specimens. A is your favorite so far, and B is a variation of it. The changes get finer with
your picks, and faster when you keep A.

               ▄▄▄                           ▄
                 █                           █
     ▄▀▀▀▀█      █       █    █    █▀▀▀▀▄    █▀▀▀▀▄    ▄▀▀▀▀▀
     █    █      █        █  █     █    █    █    █    ▀▄▄▄▄
     █    █      █        ▀▄▄▀     █    █    █    █         █
      ▀▀▀▀█       ▀▀▀      █▀      █▀▀▀▀     ▀    ▀    ▀▀▀▀▀
     ▄▄▄▄▄▀              ▄▄▀       █

Run it in a terminal of 80 by 24. A larger one shows more text.

    stet build
    tmp/main
    tmp/main --seed 7    # The same seed and keys give the same alphabets.

| Key | What it does |
|-|-|
| `a`, `b` | Picks that specimen. |
| `1` to `9` | Locks a trait at A's setting, or unlocks it. |
| `h` | Opens the history. Choose an ancestor with the arrows, and press Enter to go back to it. |
| `w` | Makes the changes wild again. |
| Space | Shows more sample text. The character that changed most is always at the right. |
| `s` | Saves A in the working folder as `alphabet-1.txt`, or under the next free number. |
| `q` | Quits. |

The traits are height (of short letters), roundness, weight (of stems), serifs, width, bars (the
weight of horizontal strokes), reach (of ascenders and tails), slant and forms (alternate shapes for
a, i, m, y and 0). A saved file lists them, and then has a 10 by 16 grid of `#` and `.` for each
character.

**Any two of an alphabet's 36 characters differ by at least three pixels,** counted with one moved up
to two columns sideways, to where they overlap best. Exactly three is enough. An alphabet that breaks
this rule never appears as A, as B or in the history, so it can't be saved either.

## What you can rely on

**Proved**
- A locked trait keeps its setting in both specimens until you unlock it, even if you go back.
- The two alphabets differ in their pixels, and so does the character that's chosen to show the
  change. That it reaches the screen is only tested.
- A pick never raises the limit on how much changes. That the limit falls, and that variations follow
  it, is only tested.
- No generation is ever removed from the history, or changed in it.

**Checked on every alphabet before it's offered,** with a proof that none can skip the check
- No two characters are identical, or under three pixels apart. Counting those pixels is only tested.
- Every character has ink on the baseline, and only g, j, p, q and y go below it. All have the same
  size of cell.

**Checked at run time, by code that's only tested**
- A drawing that's too large for the cell is never cropped to fit.
- Bowls and gaps stay open.

**Only tested**
- There's always another variation to offer.
- Every setting of every trait is in over 900 of the alphabets on offer.
- Going back restores the ancestor, as its preview showed it.
- The screen and the saved file show the alphabet's own pixels, and a save replaces no file.

The tests try all 31,104 combinations of traits. 12,265 are legible enough to offer, and the tests
check the three-pixel rule again on the saved text of each.
