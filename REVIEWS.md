# Reviews

## 2027-01-08, at 7be26c6

**No bug found.** Everything below was run on the built program, in a pseudo-terminal.

### What I tried
- 90 random sessions of picks, locks, keeps, releases, going back and resizing, with 1,080 texts, from
  20 by 23 up. I read 11,226 screens of A and B back as pixels, and compared them with the saved grids
  and with a separate model of the pages, extra ones included. Every letter showed in order, and A and
  B always differed. Both kept the baseline, the three pixels and the kept characters. A save from each
  session opened, and saved again with the same bytes.
- 90 runs of 120 keys and clicks, typed all at once and one at a time. They ended on the same screen.
- At `t`: control, Alt and function keys, accents, bad UTF-8, pastes of up to 20 MB with line ends in
  them, and a paste that stalls for 6 seconds.
- Resizing between 1 by 1 and 1,000 by 400 in the history and in each question.
- Opening a file that's empty, cut short, doubled, in UTF-16, has swapped or twin grids, keeps 35 or 36
  characters, or is replaced during the session.
- Saving where the name is a link, a folder or a pipe, past 3,000 earlier saves, into a folder that has
  been removed, and from four sessions at once.
- 11,000 generations, and thousands of wild picks with 0, 34 and 35 characters kept. The slowest key
  that I timed afterwards took 0.9 seconds.

### For the owner to decide
None of these is clearly wrong, but each could cost or puzzle a user. They start from `--seed 1` at 80
by 24.

1. **The "changed" character can read as part of your word.** This is NOTES.md's open question. Set
   the text `variable`, and keep v, a, r, i, b, l and e. The specimens now read `variably`, and the e is
   on the next page. The y is yellow, but with `NO_COLOR` only the label above it sets it apart. It
   comes up with nothing kept too: once changes were at their finest, `contains` was split for 15 to 18
   of 100 picks of B (seeds 1 to 3).
2. **A mixture that you never picked is dropped without a question.** Press `b`, `s`, `k`, `m`, `h` and
   Enter, which makes the plain alphabet with a bold m. Press `h` and Enter again, and `q` quits at once,
   though that mixture is in no file. Closing the terminal drops unsaved picks too.
3. **The preview may show another part of your text than A and B did.** Set `minimum variable 1il`, and
   press Space to see `variable`. After `h`, the preview shows only `1il`.
4. **A keep can turn the page.** On the extra page of item 1, `k`, `e` releases the e and shows the whole
   of `variable`. Another `k`, `e` jumps to the lone `e` again, with no Space pressed.
5. **On a laggy connection, an ignored key can get out of the text.** At `t`, I sent Delete with 60 ms
   between its Esc byte and the rest. That canceled the text and locked weight. At 30 ms it was ignored,
   as it should be. A late one is the same bytes as typing Esc, `[`, `3` and `~`.
6. **Two refusals don't point to what was edited.** If an editor adds a byte-order mark, the message is
   `line 1: expected "cell: 10 x 16"`, which is just how that line looks. If you change only `light` to
   `bold` in the plain file, it's "its kept and edited characters leave nothing to vary".

## 2027-01-08, second review, at 25d18c9

**One small bug, in how a letter is drawn.** I looked where the first review didn't: at the letters'
shapes, the rules of breeding and going back, hand-drawn files, and how the program is started.

### The bug
**In black with feet or slab serifs, the gap between k's stem and its leg is filled in.**
- **Input:** `tmp/main --seed 2`, and then `b` and `s`. To see it on the screen, set the text `kick`.
- **Right answer:** a k with a gap there. README.md says of every alphabet on offer that "Bowls and gaps
  stay open in the characters that the traits draw."
- **What it did:** it offered and saved the k on the left, whose lower half is one solid wedge. The same
  traits without serifs draw the one on the right. These are rows 7 to 13.

      .###.###..    ###...###.
      .######...    ###.####..
      .#####....    ######....
      .####.....    ####......
      .#####....    ######....
      .######...    ###.####..
      #########.    ###...###.

  It's so in 1,268 of the 14,317 alphabets on offer, which is about half of the black ones. Seeds 7, 10
  and 25 also start with one as B.

### What I tried
- Drawing all 31,104 combinations of traits, through a scratch caller. A separate check of the baseline
  and the three pixels gave README.md's counts, 14,317 and 12,650. In those, no stroke is torn, no dot of
  an i or a j touches its stem, and h, m, n, u, v, w, x and y keep their gaps.
- 200 random sessions of 60 or more actions on the built program, each opened from a file, most with
  hand-edited grids. A separate model of the rules agreed on all 36 characters of A and B, the limit, each
  refused lock, keep and release, 1,866 previews and returns, 299 saves, and which question `q` asked.
  Some locks were toggled inside the history. No session came to "This generation can't come back".
- Two whole rounds of variations, under each of three sets of locks and keeps. Each came up once a round.
- The gap that README.md names in locks. Even the most crowded slab alphabet has serifs on 18 characters,
  against 24 at best.
- A save that fails partway, in `q`'s question. It says so, leaves no file, and `q` asks again.
- Ctrl-Z and `fg` in the questions of `k` and `q`, pastes and stray keys there, and four signals.
- Bad options, no terminal, and 17 odd names and paths for `--open`, in a folder reached through a link.

### For the owner to decide
These go on from the first review's six.

7. **Undoing one pick can throw away your settled taste.** With `--seed 1`, press `b`, and then `a` twelve
   times, which takes the limit to 1. Press `b` by mistake, and undo it with `h` and Enter. The limit is 7
   again, since a generation has the limit from when it was first picked, and not from when you left it.
8. **Three pixels can leave 0 very like 8.** With `--seed 69`, set the text `80386 00` and look at B. They
   are exactly three apart in 54 alphabets, and four apart in 621 more. In short digits, the 0's slash can
   also lie almost level, like the 8's bar.
9. **Editing a trait in a saved file keeps the old letters.** In the plain file, change `serifs: none` to
   `serifs: slab`, and open it. A is labeled slab but has no serifs, and the 24 characters that would have
   had them are now kept. That follows README.md's rule, but it takes 24 releases to get what you meant.
10. **Black italic can be offered once characters are kept,** though README.md says that italic doesn't
    come in black. With `--seed 22`, keep d, g, p and 8, and press `w`. B is black italic, and it can be
    picked, saved and opened again. That seems right, so README.md may just need "with nothing kept".
11. **A file can't be piped in.** In a terminal, `cat alphabet-1.txt | tmp/main --open /dev/stdin` stops
    with "can't use the terminal: the path or the operation is invalid", which doesn't point to the pipe.
