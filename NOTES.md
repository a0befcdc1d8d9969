# Notes

## Open questions about the spec
None.

## Rules that must always hold
1. An object's retained size is exactly the bytes that would become unreachable without it.
2. Each object is placed under the nearest object that all paths to it must cross.
3. The chain that I'm shown is real, starts at a root, and no chain to that object is shorter.
4. A weak reference never keeps anything alive, and never appears in a chain.
5. A type's total never counts the same bytes twice, even when its objects hold one another.
6. A malformed snapshot is refused, with the line, and no part of it is skipped or guessed at.
7. The snapshot has just the objects, sizes, types, roots and references that the file's lines give.
8. Each list has exactly what belongs there, once each. Objects and types come largest first.
9. ◆ marks an object only if all paths to the open one cross it, and marks each such row.
10. Any type, ID or reference's name that a row cuts short can be read whole, at the same width.
11. A page that I've left costs no memory by its number of rows. Esc still goes back through every
    page, with the object, type, root or reference that was selected, if it's still listed.
12. With any cuts, every retained size, holder, chain and type's total is exactly what loading the
    file without those lines would give.
13. The bytes that the cuts free, and that each one saves, are exact. Neither counts what was
    unreachable in the file.
14. Once every cut is restored, in any order, every page has the rows and figures that it had before.
15. A search's total is exact for the types that are listed under it, with any search and any cuts.
    They count as one type, so no bytes count twice, even when objects of one hold those of another.
16. Keys that I type ahead leave the same page, selection and cuts as when I wait for each one, except
    that Esc and then `[` or O may be read as the start of another key.
17. From 40 by 10 up, I can read all of the list of keys.

## Other rules
- The top of the tree has the roots, and also each object that several roots share with no single
  holder. A root is never placed under another object.
- An unreachable object retains 0 bytes. It isn't in the tree, or in any type's list, count or total.
- Objects that retain the same are ordered by own size, largest first, and then as in the file. Types
  with the same total are in the order that they first appear.
- Of several shortest chains, the one that's shown goes by the order of the `root` and `ref` lines:
  where two chains first part, it's the one whose line comes earlier.
- Among an object's referrers, those that keep it alive come first. The others are marked `weak`,
  `cut`, or `dead` for an uncut strong reference from an unreachable object. Within each of those two
  groups they go by the order of the `object` lines, with the roots first, and then of the references.
- A share is rounded down. It's of the holder's retained size, the type's total or the unreachable
  bytes, and in the list of types, of all that's reachable.
- A search for a type matches any part of its name, in any case. An ID has to match exactly.
- A search takes the place of a list of types that's on the screen, so Esc leaves both.
- A search has a total whenever it has any text, even just a space, and lists a type. If that line is
  too long, it's shortened at its end.
- A key that asks for the page that's on the screen adds no step for Esc to go back through.
- A root or a reference may be repeated. A `#` after the start of a line is ordinary text.
- A line ends at LF or CR LF. A line with a CR inside it is refused, even a comment, since that
  may be two lines.
- Spaces, tabs and form feeds separate words.
- Of several mistakes in a file, the first is named, except that an undeclared ID is named only if
  there's no other kind.
- A table leaves out columns until its numbers are whole, a type or a reference has 16 cells, and an
  ID has up to 18. Own goes first, then Share, the count and the ID, but the unreachable list keeps
  Own. An open object's table loses Retained, and then the ID. Names share the room that's spare.
- On an open object's empty tab, `i` shows the open object. It does nothing on any other empty list,
  or on the row for a root with no name under "Referenced by", which has nothing to show.
- The box of names breaks a name where the line is full, even inside a word. It shows a tab as one
  space. As in a row, a control character shows as ?, and a mark of text direction isn't drawn.
- The page's keys, even q, do nothing while the box is open.
- The list of keys opens at its top, and scrolling it doesn't move the selection behind it.
- In a title and in the "nearest holder" line, the type is shortened to keep the ID whole. From 60
  columns up, that leaves room for an ID of 18 cells. If the ID can't be whole, the type gets at most
  half of the room. A tab in the type shows as one space there.
- A page with no room for its selected row leaves out its legend, then its separator, its note or
  trail, and its sentence of sizes, until one row fits. The title, the holder's line, the tabs, a
  search, its total and the table's headings always stay. A page with no rows leaves nothing out,
  unless there are cuts. Then it makes room in the same way for the words that say that it's empty.
- When a cut or a restore gives rows to a list that had none, the first is selected.
- On the level by which I came into the tree from another page, ← goes back to that page, even if the
  cuts have freed its object. If ← goes up to a level that isn't under that object, it goes on to the
  top of the tree before it goes back. From an unreachable object it selects the top's first row.
- A cut that's restored and made again is the latest.
- In the list of cuts, `i` shows `root` in place of the type and ID that a root is from.
- The arrows, PgUp, PgDn, Home, End, a paste and the mouse never count as Esc.
- The program asks the terminal nothing, so a late reply to another program may be read as keys.
