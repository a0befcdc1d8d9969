# Reviews

## 2027-01-08, at 2938d7e
**One bug was found, in the keys.** No figure was wrong. I looked where the review below didn't, on
the built program in tmux.

### Bug: while the program is busy, Esc and the key after it are both lost
**Input.** This prints the closed tab with three million more objects, the size that README.md times.
A cut takes 4.5 s on it. Run it from the project's top, and load what it prints.

    import random
    random.seed(1)
    n = 3_000_000
    print(open("examples/closed-tab.txt").read(), "root n0", sep="")
    for i in range(n): print(f"object n{i} 8 Node")
    for i in range(3 * n): print(f"ref n{i % n} n{random.randrange(n)}")

1. Go to news-doc with `g`. Press `x`, Esc and `t`, half a second apart.
2. Or go to on-resize, and then to mail-doc. Press `x`, Esc, ↑ and `x`, half a second apart.

**The right answer.** README.md says that Esc goes back to the page before. So 1 ends on the list of
types, and 2 on the page of on-resize, with "2 cuts free 14,816,224 bytes in 18 objects". Both do on
examples/closed-tab.txt alone, and 2 does on the large file too with ← in place of Esc.

**What it did.** 1 stayed on the page of news-doc. 2 stayed on that of mail-doc, with "1 cut frees
428,752 bytes in 3 objects", both times that I tried. Nothing says that keys were dropped, and those
that follow act on the page that the user meant to leave. On a million objects, with keys a quarter of
a second apart, the last `x` of `x`, Esc, ↓, `x` made a cut there. `z` undoes it, once she notices.

### What else I tried
- Every visible row, and not just the selected one, against a separate brute-force model: 43,000 rows
  after 8,400 random keys and resizes, on 12 snapshots of 120 to 260 objects, with cuts, scrolled
  lists and sizes of 1 to 12 digits. Their figures, shares, marks and order all agreed.
- Ctrl-Z and `fg`, being stopped from outside, SIGHUP, SIGINT, SIGQUIT and closing the terminal. Other
  terminals' codes for Home, End and Enter, `TERM=dumb`, `NO_COLOR`, `LC_ALL=C` and no environment.
  Ctrl-H doesn't go back as Backspace does, which matters only where that key sends it.
- Editing in the middle of a search, and undo. The list of keys at 40 by 10 scrolls by PgDn, not by ↓.
- Emoji, flags, Hindi, Thai, Korean, Hebrew and invisible characters in IDs and types, found by `g`
  and `/`, typed and pasted. A name with U+2028 and U+0085 was found only by pasting.
- Refusals of a folder, a gzipped file, and IDs with escape codes or of 5 MB. Each was short and safe
  to print. A file of 4.4 GB was read to its end.
- A million types with long C++ or Russian names: at most 0.6 s for a letter of a search. A chain of
  three million objects, a million repeats of one root and one reference, and a million objects in a
  ladder with cycles: under a second for each key. 300 cuts in a DOM of a million nodes: 0.75 s each,
  and 2.3 s for `c`.

I have no gap to add to the two below.

## 2027-01-08, at c170567
**No bug was found.** Everything below was tried on the built program, in a real terminal.

- About 30,000 random keys, singly and typed ahead, on 36 made-up snapshots of up to 70 objects, with
  cuts, searches and resizes from 40 by 10 to 100 by 24. After each burst of keys, the selected row,
  its size, the freed bytes and the search's total agreed with a separately written brute-force model.
- Odd text: types named `(roots)` or with a `#`, tabs, control characters, accents, Greek, odd spaces
  in IDs, and names of 2 MB. Pasting, the mouse, and terminals from 1 by 1 to 500 by 200.
- Odd files: empty, with no root, of 2^63 - 1 bytes in all, doubled, in UTF-16, with CR endings, behind
  a link, and replaced while in use. Each was read rightly or refused with its line. `<(cat FILE)`
  loads, but a pipe into /dev/stdin ends with "can't use the terminal".
- A million objects, in one long list or each of its own type: at most 0.3 s for a letter of a search.
  66 cuts into lists, rings, grids and random graphs of 300,000 objects: under a second for `c`.
  Three million objects with nine million random references: 18 s to load, and 1.2 s for the slowest
  key, a little over README.md's figures.

### Known gaps, for the owner to decide
README.md names both, and an earlier ticket settled them. They're here because each can mislead.

1. **A file that's cut short loads with no warning.** With the first 55 lines of
   examples/closed-tab.txt, the leaked news-doc reads "It's unreachable, so it can be freed." A cut
   inside the last line can also make a reference that never existed: `ref a n12` becomes `ref a n1`,
   and if n1 is declared, it's kept alive in place of n12.
2. **A search's total leaves out what the family only shares,** as a type's total does. That may
   matter more now that the figure goes into bug reports. For the file below, a search for "element"
   gives "Total: 16 bytes retained by 2 objects of 2 types", though removing both elements would free
   1,000,016. Nothing on the screen says so.

       object a 8 DivElement
       object b 8 SpanElement
       object s 1000000 Style
       root a
       root b
       ref a s
       ref b s
