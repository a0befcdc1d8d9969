# Reviews

## 2027-01-08, at c170567
**No bug was found.** Everything below was tried on the built program, in a real terminal.

- About 30,000 random keys, singly and typed ahead, on 36 made-up snapshots of up to 70 objects, with
  cuts, searches and resizes from 40 by 10 to 100 by 24. After each burst of keys, the selected row,
  its size, the freed bytes and the search's total agreed with a separately written brute-force model.
- Odd text: types named `(roots)` or with a `#`, tabs, control characters, accents, Greek, odd spaces
  in IDs, and names of 2 MB. Pasting, the mouse, and terminals from 1 by 1 to 500 by 200.
- Odd files: empty, with no root, of 2^63 - 1 bytes in all, doubled, in UTF-16, with CR endings, behind
  a link, and replaced while in use. Each was read rightly or refused with its line. `<(cat FILE)`
  loads, but a pipe into /dev/stdin ends with "can't use the terminal".
- A million objects, in one long list or each of its own type: at most 0.3 s for a letter of a search.
  66 cuts into lists, rings, grids and random graphs of 300,000 objects: under a second for `c`.
  Three million objects with nine million random references: 18 s to load, and 1.2 s for the slowest
  key, a little over README.md's figures.

### Known gaps, for the owner to decide
README.md names both, and an earlier ticket settled them. They're here because each can mislead.

1. **A file that's cut short loads with no warning.** With the first 55 lines of
   examples/closed-tab.txt, the leaked news-doc reads "It's unreachable, so it can be freed." A cut
   inside the last line can also make a reference that never existed: `ref a n12` becomes `ref a n1`,
   and if n1 is declared, it's kept alive in place of n12.
2. **A search's total leaves out what the family only shares,** as a type's total does. That may
   matter more now that the figure goes into bug reports. For the file below, a search for "element"
   gives "Total: 16 bytes retained by 2 objects of 2 types", though removing both elements would free
   1,000,016. Nothing on the screen says so.

       object a 8 DivElement
       object b 8 SpanElement
       object s 1000000 Style
       root a
       root b
       ref a s
       ref b s
