# Notes

## Open questions about the spec
None.

## Rules that must always hold
1. An object's retained size is exactly the bytes that would become unreachable without it.
2. Each object is placed under the nearest object that all paths to it must cross, and ◆ marks the
   rows of just the other objects that all paths to the open one cross.
3. The chain that I'm shown is real, starts at a root, and no chain to that object is shorter.
4. A weak reference never keeps anything alive, and never appears in a chain.
5. A total is exact, whether it's one type's or a search's, whose listed types count as one. It never
   counts the same bytes twice, even when the objects hold one another.
6. The snapshot has just the objects, sizes, types, roots and references that the file's lines give.
   A malformed file is refused, with the line, and no part of it is skipped or guessed at.
7. Each list has exactly what belongs there, once each. Objects and types come largest first.
8. With any cuts, every retained size, holder, chain and total is exactly what loading the file
   without those lines would give. So once every cut is restored, in any order, every page has the
   rows and figures that it had before.
9. The bytes that the cuts free, and that each one saves, are exact. Neither counts what was
   unreachable in the file.
10. Any type, ID or reference's name that a row cuts short can be read whole, at the same width. From
    40 by 10 up, so can the list of keys.
11. A page that I've left costs no memory by its number of rows. Esc still goes back through every
    page, with the object, type, root or reference that was selected, if it's still listed.
12. Keys, pastes and clicks that I send ahead leave the same page, selection and cuts as when I wait
    for each one, except that Esc and then `[` or O may be read as the start of another key.

## Other rules
**The file**
- Spaces, tabs and form feeds separate words. A `#` after the start of a line is ordinary text.
- Of several mistakes in a file, the first is named, except that an undeclared ID is named only if
  there's no other kind.

**What's listed, and in what order**
- The top of the tree has the roots, and also each object that several roots share with no single
  holder. A root is never placed under another object.
- An unreachable object retains 0 bytes. It isn't in the tree, or in any type's list, count or total.
- Objects that retain the same are ordered by own size, largest first, and then as in the file. Types
  with the same total are in the order that they first appear.
- Of several shortest chains, the one that's shown goes by the order of the `root` and `ref` lines:
  where two chains first part, it's the one whose line comes earlier.
- The referrers that keep an object alive go by the order of the `object` lines, with the roots first,
  and then by the order of the references. So do the others, which follow them.
- A share is rounded down. It's of the holder's retained size, the type's total or the unreachable
  bytes, and in the list of types, of all that's reachable.
- A search for a type matches any part of its name, in any case, and even a space counts as text. An
  ID has to match exactly, apart from spaces around it.
- A cut that's restored and made again is the latest.

**Moving about**
- A key that asks for the page that's on the screen adds no step for Esc to go back through. Nor does
  a search that takes the place of a list of types, so Esc leaves both.
- On the level by which I came into the tree from another page, ← goes back to that page, even if the
  cuts have freed its object. If ← goes up to a level that isn't under that object, it goes on to the
  top of the tree before it goes back. From an unreachable object it selects the top's first row.
- When a cut or a restore gives rows to a list that had none, the first is selected.
- The program asks the terminal nothing, so a late reply to another program may be read as keys.

**The boxes**
- On an open object's empty tab, `i` shows the open object. It does nothing on any other empty list,
  or on the row for a root with no name under "Referenced by", which has nothing to show. In the list
  of cuts, it shows `root` in place of the type and ID that a root is from.
- The box of names breaks a name where the line is full, even inside a word. It shows a tab as one
  space. As in a row, a control character shows as ?, and a mark of text direction isn't drawn.
- The box of names and the list of keys open at their tops. While a box is open, the page's keys don't
  act on the page or move its selection, and q doesn't quit.

**What fits**
- A table leaves out columns until its numbers are whole, a type or a reference has 16 cells, and an
  ID has up to 18. Own goes first, then Share, the count and the ID, but the unreachable list keeps
  Own. An open object's table loses Retained, and then the ID. Names share the room that's spare.
- In a title and in the "nearest holder" line, the type is shortened to keep the ID whole. From 60
  columns up, that leaves room for an ID of 18 cells. If the ID can't be whole, the type gets at most
  half of the room. A tab in the type shows as one space there.
- A search's total that's too long for its line is shortened at its end.
- A page with no room for its selected row leaves out its legend, then its separator, its note or
  trail, and its sentence of sizes, until one row fits. The title, the holder's line, the tabs, a
  search, its total and the table's headings always stay. A page with no rows leaves nothing out,
  unless there are cuts. Then it makes room in the same way for the words that say that it's empty.
