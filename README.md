# Breed a Pixel Alphabet

A terminal toy that grows a fixed-width pixel typeface, a to z and 0 to 9, from your choices between
two specimens. A is your favorite so far, and B is a variation of it. The changes get finer with
your picks, and faster when you keep A.

               ▄▄▄                           ▄
                 █                           █
     ▄▀▀▀▀█      █       █    █    █▀▀▀▀▄    █▀▀▀▀▄    ▄▀▀▀▀▀
     █    █      █        █  █     █    █    █    █    ▀▄▄▄▄
     █    █      █        ▀▄▄▀     █    █    █    █         █
      ▀▀▀▀█       ▀▀▀      █▀      █▀▀▀▀     ▀    ▀    ▀▀▀▀▀
     ▄▄▄▄▄▀              ▄▄▀       █

Run it in a terminal of 80 by 24. A larger one shows more text.

    stet build
    tmp/main
    tmp/main --seed 7    # The same seed and keys give the same alphabets.
    tmp/main --open alphabet-1.txt

| Key | What it does |
|-|-|
| `a`, `b` | Picks that specimen. |
| `1` to `9` | Locks a trait at A's setting, or unlocks it. |
| `k` | Asks for a letter or a digit, and keeps it at A's pixels, or releases it if it's kept. Esc cancels. |
| `h` | Opens the history, at the part of the text that A and B show. Choose an ancestor with the arrows, and press Enter to go back to it. Enter is ignored in a terminal under 20 by 16, which has no room for the preview. |
| `w` | Makes the changes wild again. |
| `t` | Asks for your own sample text. Enter sets it, and Esc cancels. |
| Space | Shows more sample text. In A and B, the built-in sample always has the character that changed most at its right. In the history, it only pages the preview. |
| `s` | Saves A in the working folder as `alphabet-1.txt`, or under the next free number. |
| `q` | Quits. It asks first if A is unsaved, or if an alphabet that you've picked with `b` or newly mixed since your last save is. |
| Ctrl-C | Quits without asking, even if something is unsaved. |

The traits are height (of short letters), roundness, weight (of stems), serifs, width, bars (the
weight of horizontal strokes), reach (of ascenders and tails), slant and forms (alternate shapes for
a, i, m, y and 0). A saved file lists them and any kept characters, and then has a 10 by 16 grid of
`#` and `.` for each character.

Italic comes in light and bold, and may come in black once characters are kept. In bold or black
italic, m and w have no room to slant, so they stay upright. A black k has no foot on its stem, since
that would run into its leg.

**Any two of an alphabet's 36 characters differ by at least three pixels,** however far one is moved
sideways. Exactly three is enough. An alphabet that breaks this rule never appears as A, as B or in
the history, so it can't be saved either.

## Your own text

Press `t`, and type up to 40 lowercase letters, digits and spaces. Backspace removes the last. Your
text replaces the sample in A, B and the history's previews until you change it, and an empty one
brings the sample back. It isn't saved.

It gets the specimen's whole width, so eight letters fit in 80 columns. But if A and B draw a whole
page of it alike, the "changed" character comes back, so that you can still see a difference. It takes
a free cell at the right. If the page is full, the last word or letter moves to an extra page.

## Keeping characters

A kept character has the same pixels in A, B, previews and saves, and the traits draw only the rest.
Releasing it redraws it from A's traits, unless that would make A illegible. A keep, release or lock
that would leave nothing to vary is refused.

When you go back, your present locks and kept characters win. Any other character of the ancestor
that its own traits don't draw is kept again. If that leaves nothing legible, or nothing to vary, the
history says "This generation can't come back".

Going back or releasing can make an alphabet that matches no earlier generation in both settings and
pixels. That one is *newly mixed*, and `q` treats it as one that you picked with `b`.

## Opening a saved alphabet

`--open FILE` starts from that file's traits, kept characters and grids, with no locks and a limit of
3 notches. You may edit the grids first. A character that differs from what the traits draw is kept,
just where you drew it. Each grid needs 16 rows of 10 pixels with the last column blank, ink in row
13, and ink below that exactly if it's g, j, p, q or y. The three-pixel rule applies too. An older
file's k may have no gap between its stem and its leg, and then it's kept like any edited grid.

Editing a trait doesn't redraw the grids. Each one that the new traits would draw differently is kept
as it is, until you release it. If that leaves nothing to vary, as changing `light` to `bold` in the
plain alphabet does, the file is refused.

One byte-order mark at the very start of a file is ignored, and a save never writes one.

If the file can't be opened, the toy exits with code 1, and names it and its first fault:

    breed: can't open mine.txt: line 26: a has ink in the last column

## What you can rely on

**Checked on every alphabet before it's offered.** One that passes is *legible*. It's proved that
none can skip these checks, and that no other check turns an alphabet away.
- No two characters are identical, or under three pixels apart. It's proved that the differing
  pixels are counted correctly.
- Every character has ink on the baseline. g, j, p, q and y go below it, and no others do.
- Every character fits the same cell. It's proved that fitting a drawing neither crops it nor adds to
  it, and only refuses one that's empty or too large.
- An h, k, m, n or x that the traits draw has a gap between its legs: a blank in row 12 or 13, with ink
  on both sides. It's proved that the check finds exactly that.
- In the characters that the traits draw, bowls stay open, no other blank is shut in, and stacked bars,
  such as e's, stay apart. Counting them is only tested.

**Proved**
- A locked trait keeps its setting in A and B until you unlock it, even if you go back. A lock doesn't
  hold pixels, so a crowded character may still be narrowed, left upright or lose its serifs.
- Locking or unlocking changes that one lock, and leaves A alone. Nothing else changes a lock. A lock
  is only refused if it would leave no legible variation.
- A kept character keeps its pixels in A and B until you release it, even if you go back.
- Keeping leaves A's pixels alone, and releasing leaves its traits alone. Either is only refused if it
  would leave no legible variation, or a release would make A illegible. Then A and B stay as they
  were.
- There's always a variation to offer, and its pixels differ from A's.
- The limit on change starts at 7 notches, or 3 for an opened file, where a notch is one step on one
  trait's scale. It falls by one for every two picks of A or four of B, down to 1, and a pick never
  raises it.
- B is within that limit whenever the locks and kept characters allow a legible variation that near.
  Otherwise it's as near as any.
- Each new favorite joins the history. No alphabet is ever removed from it or changed.
- Going back restores the ancestor's very pixels. If a lock or a kept character is in the way, you get
  the nearest legible alphabet that they allow. It's only refused if there's none, or nothing would be
  left to vary.
- Going back restores the limit, with its progress toward the next fall, as it stood just before you
  left that generation. So going straight back after a pick of B leaves the changes exactly as fine as
  they were, and Enter on the present generation leaves them alone.
- Enter only goes back to the alphabet in the preview, and only if the preview is tall enough for a
  line of text.
- A save writes a header and then exactly A's 36 grids, and only counts if the write succeeded. The
  program can only read a file or create a new one, so an opened file is never changed.
- An opened alphabet has exactly the traits and grids that were read from its file, and keeps just the
  characters that are listed or edited. Reading them from the file's text is only tested.
- The block characters that are drawn are the alphabet's own pixels.
- You can only pick while A and B both show a character in which they differ, either in the text or as
  the "changed" one. No character is cropped, and the changed one has a cell to itself.
- Breaking a text into pages loses no letter or digit, adds none, and keeps their order. A page of
  yours only gets the changed character if A and B draw it alike, and only spills onto an extra page if
  it's also full. That the pages are made from all that you typed, and that Space shows each in turn,
  is only tested.
- The page that's found for a place in the text holds that place, whatever the terminal's size. That
  the preview is given A's and B's place, and shows that page, is only tested.
- While `t` is asking, it takes every key but Ctrl-C, and none of them picks, locks, keeps, saves or
  quits. A, B, the history and the limit on change stay as they were. That it goes on asking until
  Enter or Esc is only tested.
- `q` opens its question if A is unsaved, or if you've picked an unsaved B or newly mixed an alphabet
  since your last successful save. Otherwise it quits at once. That the question waits for your answer
  is only tested. The starting alphabet counts as saved, and keeping a character doesn't make A unsaved.

**Where the proofs stop**
- The screen's proofs end at the calls that hand text to the terminal library. That each specimen
  gets its area and is painted there, and that the text shows, is only tested, by reading pixels back
  from screens of several sizes.
- It's only tested that the library hands each key to the right code, and to no other. The rule about
  typing a text relies on that.
- A preview is only proved to be the right alphabet at the moment that Enter goes back to it. What it
  shows while you browse, kept characters included, is only tested.
- The file's proofs end at the call that creates it.
- The proofs don't rule out a panic elsewhere, as in drawing a letter or handling a key.

**Only tested**
- How the strokes are drawn, and that each trait changes them.
- Every setting of every trait is in over 1,000 of the alphabets on offer.
- Which weights italic comes in, with nothing kept. Bold italic comes with every setting of the other
  seven traits, and only its m and w stay upright.
- Variations make use of the limit, and all come up before any comes round again, unless a new lock
  or keep turns B into one that you've seen. Settings that show the same pixels count as one variation.
- Keys stay quick when locks leave few alphabets legible, and however many characters are kept.
- Each key does its own job, A is the upper specimen, the preview appears, and kept characters are
  listed.
- The built-in sample's pages show every character.
- The preview opens at the place where A's and B's page begins, and Space pages on from there. Esc
  leaves A and B on their page, and Enter on the one that a pick would.
- Which keys make up your text, that the top line shows them, where its lines break, and that it
  appears in A, B and the previews.
- A saved file's header names its traits and kept characters, and a save takes the next free name,
  even if two are made at once.
- A saved file opens again with the same traits, pixels and kept characters. One that isn't in the
  saved form is refused, and the message names the line or the characters at fault. A leading
  byte-order mark or Windows line ends change neither.
- Which question `q` asks, that it appears, and what each key does in it. Ctrl-C doesn't ask.
- Enter is ignored under 20 columns, and works from 20 by 16 up. A smaller terminal asks to be
  enlarged.

The tests try all 31,104 combinations of traits, with nothing kept. 14,317 are legible enough to
offer, and the tests check the three-pixel rule again on the saved text of each. They draw 12,650
different alphabets, since round and oval can look the same.
