# Breed a Pixel Alphabet

This terminal toy helps you stumble on ideas for a coding font. It shows two specimens of a fixed-width
pixel typeface, with the letters a to z and the digits 0 to 9. A is your favorite so far, and B is a
variation of it. You pick one, again and again, and the changes get finer as your taste settles. When
you like A, you save it as text grids.

               ▄▄▄                           ▄
                 █                           █
     ▄▀▀▀▀█      █       █    █    █▀▀▀▀▄    █▀▀▀▀▄    ▄▀▀▀▀▀
     █    █      █        █  █     █    █    █    █    ▀▄▄▄▄
     █    █      █        ▀▄▄▀     █    █    █    █         █
      ▀▀▀▀█       ▀▀▀      █▀      █▀▀▀▀     ▀    ▀    ▀▀▀▀▀
     ▄▄▄▄▄▀              ▄▄▀       █

## A first session

Use a terminal of at least 80 by 24. The same seed and keys always give the same alphabets, so leave
the seed out when you want a surprise.

    stet build
    tmp/main --seed 1

1. A is a plain, light alphabet, and B, under it, is tall and bold. Press `b` to pick B. It moves up to
   become A, and a new B appears.
2. Press `3` to lock the weight. The top line says "Locked weight: bold."
3. Press `k` and then `m` to keep this m, whatever happens to the other characters. The line `kept: m`
   appears under the specimens.
4. Press `b` again. A is now low, narrow and leaning, but it's still bold.
5. Press `a` twice to turn down two variations. The top line now shows `fine ●●●●●●○ wild`, since the
   changes have become a notch finer.
6. Press `s`, which says "Saved A as alphabet-1.txt.", and then `q` to quit.

Now open that file. A is the alphabet that you saved, with its m still kept, and you can go on
from there.

    tmp/main --open alphabet-1.txt

## Keys

| Key | What it does |
|-|-|
| `a`, `b` | Picks that specimen. |
| `1` to `9` | Locks a trait at A's setting, or unlocks it. |
| `k` | Asks for a letter or a digit, and keeps it, or releases it if it's kept. Esc cancels. |
| `h` | Opens the history. The arrows choose a generation, Enter goes back to it, and Esc cancels. |
| `w` | Makes the changes wild again. |
| `t` | Asks for your own sample text. Enter sets it, and Esc cancels. |
| Space | Shows the next page of the text. |
| `s` | Saves A in the working folder as `alphabet-1.txt`, or under the next free number. |
| `q` | Quits. It asks first if A is unsaved, or if an alphabet that you've picked with `b` or newly mixed since your last save is. |
| Ctrl-C | Quits without asking. |

## How it works

### Traits and the limit

An alphabet has nine traits: height (of short letters), roundness, weight (of stems), serifs, width,
bars (the weight of horizontal strokes), reach (of ascenders and tails), slant and forms (alternate
shapes for a, i, m, y and 0). A *notch* is one step on one trait's scale.

The *limit* is how many notches B may be from A. It starts at 7, and falls by one for every two picks
of A or four of B, down to 1. Beside the built-in sample, A and B show the *changed character*, which
is the one in which they differ most.

A lock holds a trait's setting and not its pixels, so a crowded character may still be narrowed,
thinned, left upright or lose its serifs. In bold or black italic, m and w stay upright, and a black k
has no foot on its stem. Italic comes in light and bold, and may come in black once characters are kept.

### Legible alphabets

You're only offered an alphabet that is *legible*, which means that it passes these checks:

- Any two of its 36 characters differ by at least three pixels, however far one is moved sideways.
- Every character fits the same cell and has ink on the baseline. Just g, j, p, q and y go below it.
- An h, k, m, n or x that the traits draw has a gap between its legs, in row 12 or 13.
- In the characters that the traits draw, bowls stay open, no other blank is shut in, and stacked bars,
  such as e's, stay apart.

### Keeping characters

A kept character has the same pixels in A, B, previews and saves, and the traits draw only the rest.
Releasing it redraws it from A's traits, unless that would make A illegible. A keep, release or lock
that would leave nothing to vary is refused.

### Going back

Each new favorite is a *generation* in the history. The history previews one at the part of the text
that A and B were showing, and there Space only pages the preview. Enter is ignored in a terminal under
20 by 16, which has no room for it.

Going back restores that generation, and the limit as it stood when you left it. Your present locks and
kept characters win, and any other character that the generation's own traits don't draw is kept again.
If that leaves nothing legible, or nothing to vary, the history says "This generation can't come back".

Going back or releasing can make an alphabet that matches no earlier generation in both settings and
pixels. That one is *newly mixed*, and `q` treats it as one that you picked with `b`.

### Your own text

Press `t`, and type up to 40 lowercase letters, digits and spaces. Backspace removes the last. Your
text replaces the sample in A, B and the previews, and an empty one brings the sample back. It isn't
saved.

It wraps at the specimen's whole width, so eight letters fit in 80 columns. But if A and B draw a page
of it alike, the changed character takes a free cell at the right, so that you can still see a
difference. If the page is full, the last word or letter moves to an *extra page*.

### Editing and opening a file

A saved file lists the traits and any kept characters, and then has a grid of `#` and `.` for each
character. `--open FILE` starts from it as generation 1, with no locks and a limit of 3.

You may edit the grids first. A character that differs from what the traits draw is kept, just where
you drew it, and so is an older file's k that has no gap. Each grid needs 16 rows of 10 pixels, with the
last column blank. The checks on three pixels and on the baseline, which is row 13, apply too.

Editing a trait doesn't redraw the grids. Each one that the new traits would draw differently is kept
as it is, until you release it. If that leaves nothing to vary, as changing `light` to `bold` in the
plain alphabet does, the file is refused.

Windows line ends and one byte-order mark at the very start are ignored, and a save writes neither. If
a file can't be opened, the toy exits with code 1, and names the file and its first fault:

    breed: can't open mine.txt: line 26: a has ink in the last column

## What is proved

`stet prove` shows that these hold for every seed, file and order of keys.

- **Legibility.** No alphabet can skip the checks above, and no other check turns one away. The checks
  count differing pixels and find gaps between legs correctly, and no drawing is cropped to fit its cell.
- **Picking.** There's always a B whose pixels differ from A's, and you can only pick while both show a
  character in which they differ. The limit falls as described. B is within it if any legible variation
  that your locks and kept characters allow is, and otherwise it's as near as any.
- **Locks and kept characters.** They hold in A and B until you undo them, even if you go back. Locking
  and keeping leave A's pixels alone, and releasing leaves its traits alone. They're only refused for
  the reasons above, and then A and B stay as they were.
- **Going back.** No alphabet is ever lost from the history or changed in it. Enter brings back the one
  in the preview, which has that generation's very pixels, or is the nearest that your locks and kept
  characters allow. The limit comes back with its progress toward the next fall.
- **Text.** Breaking a text into pages leaves its letters and digits as they were, in order. The blocks
  that are drawn are the alphabet's own pixels. While `t` is asking, it takes every key but Ctrl-C, and
  none picks, locks, keeps, saves or quits.
- **Files.** A save writes a header and exactly A's 36 grids, and only counts if the write succeeded. No
  existing file is ever changed. An opened alphabet has the traits and grids that were read, and keeps
  just the characters that are listed or edited.
- **Quitting.** `q` opens its question exactly when the table of keys says. The starting alphabet counts
  as saved, and keeping a character doesn't make A unsaved.

## What is only tested

The proofs end at the calls to the terminal library and the disk, and they don't rule out a crash.
`stet test` covers the following.

- **The screen.** Only tests show that each specimen is really painted in its place, and that each key
  reaches its own job and no other. What's proved about picking, previews and typing relies on that.
- **Drawing.** The strokes, the effect of each trait and the counting of bowls and bars are only tested.
  The tests try all 31,104 combinations of traits with nothing kept. Of those, 14,317 are legible, and
  they draw 12,650 different alphabets.
- **Picking.** Variations make use of the limit, and all come up before any comes round again, unless a
  new lock or keep turns B into one that you've seen. Settings that show the same pixels count as one.
  Keys stay quick when locks leave few alphabets legible, and however many characters are kept.
- **Going back.** While you browse, the preview shows the right alphabet at the right place in the text.
  Enter is ignored under 20 columns, and works from 20 by 16 up.
- **Text.** `t` goes on asking until Enter or Esc. The pages are made from all that you typed, their
  lines break where they should, and Space shows each in turn.
- **Files.** The header names the traits and kept characters, and a save takes the next free name. A
  saved file is read back as the same alphabet, and one that isn't in the saved form is refused.
- **Quitting.** The right question appears and waits for your answer, and each key in it does its job.
