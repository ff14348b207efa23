# Reviews

## 2027-01-08, at 7be26c6

**No bug found.** Everything below was run on the built program, in a pseudo-terminal.

### What I tried
- 90 random sessions of picks, locks, keeps, releases, going back and resizing, with 1,080 texts, from
  20 by 23 up. I read 11,226 screens of A and B back as pixels, and compared them with the saved grids
  and with a separate model of the pages, extra ones included. Every letter showed in order, and A and
  B always differed. Both kept the baseline, the three pixels and the kept characters. A save from each
  session opened, and saved again with the same bytes.
- 90 runs of 120 keys and clicks, typed all at once and one at a time. They ended on the same screen.
- At `t`: control, Alt and function keys, accents, bad UTF-8, pastes of up to 20 MB with line ends in
  them, and a paste that stalls for 6 seconds.
- Resizing between 1 by 1 and 1,000 by 400 in the history and in each question.
- Opening a file that's empty, cut short, doubled, in UTF-16, has swapped or twin grids, keeps 35 or 36
  characters, or is replaced during the session.
- Saving where the name is a link, a folder or a pipe, past 3,000 earlier saves, into a folder that has
  been removed, and from four sessions at once.
- 11,000 generations, and thousands of wild picks with 0, 34 and 35 characters kept. The slowest key
  that I timed afterwards took 0.9 seconds.

### For the owner to decide
None of these is clearly wrong, but each could cost or puzzle a user. They start from `--seed 1` at 80
by 24.

1. **The "changed" character can read as part of your word.** This is NOTES.md's open question. Set
   the text `variable`, and keep v, a, r, i, b, l and e. The specimens now read `variably`, and the e is
   on the next page. The y is yellow, but with `NO_COLOR` only the label above it sets it apart. It
   comes up with nothing kept too: once changes were at their finest, `contains` was split for 15 to 18
   of 100 picks of B (seeds 1 to 3).
2. **A mixture that you never picked is dropped without a question.** Press `b`, `s`, `k`, `m`, `h` and
   Enter, which makes the plain alphabet with a bold m. Press `h` and Enter again, and `q` quits at once,
   though that mixture is in no file. Closing the terminal drops unsaved picks too.
3. **The preview may show another part of your text than A and B did.** Set `minimum variable 1il`, and
   press Space to see `variable`. After `h`, the preview shows only `1il`.
4. **A keep can turn the page.** On the extra page of item 1, `k`, `e` releases the e and shows the whole
   of `variable`. Another `k`, `e` jumps to the lone `e` again, with no Space pressed.
5. **On a laggy connection, an ignored key can get out of the text.** At `t`, I sent Delete with 60 ms
   between its Esc byte and the rest. That canceled the text and locked weight. At 30 ms it was ignored,
   as it should be. A late one is the same bytes as typing Esc, `[`, `3` and `~`.
6. **Two refusals don't point to what was edited.** If an editor adds a byte-order mark, the message is
   `line 1: expected "cell: 10 x 16"`, which is just how that line looks. If you change only `light` to
   `bold` in the plain file, it's "its kept and edited characters leave nothing to vary".
