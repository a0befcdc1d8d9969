# What Holds This Memory

This is a full-screen terminal program for finding out why memory wasn't freed. You give it a
*snapshot*, which is a text file that lists a program's objects, their sizes, the references between
them and the *roots* that the program always holds. It shows which objects keep others alive, and the
chain of references that stops each one from being freed. You can then cut references, to see what a
fix would free before you write it.

## Finding a leak
Build the program and open the first example, from the top of this project:

    stet build -o tmp/whatholds
    tmp/whatholds examples/closed-tab.txt

In that example a browser's tab was closed, and 13 MiB stayed. The first page has the objects that
keep the most memory alive:

      Retained       Share     Own Holds Type                           ID
    13,667,088 ████▊   80%     512  14 ▸ EventBus                       events
     2,078,720 ▋       12%   4,096   2 ▸ Compositor                     gpu
       720,896 ▎        4% 720,896       Font                           font
       431,664 ▏        2%   2,048   6 ▸ Browser                        browser

An object's *retained* size is the bytes that would become unreachable without it, including its own.
The Holds column counts the other objects that it retains. Each object is listed under its nearest
*holder*, which is an object that all paths to it cross.

Press → four times to follow the memory down to the tab's document, and Enter to see what holds it:

    It retains 13,666,096 bytes in 10 objects, and its own size is 24,576.
    Its nearest holder is Closure relayout.

      Reference                 Type                       ID          Retained
    ◆ root g_event_bus          EventBus                   events    13,667,088
    ◆ → listeners               Vector<Listener>           listeners 13,666,576
    ◆ → [0]                     Listener                   on-resize 13,666,256
    ◆ → callback                Closure                    relayout  13,666,192
      → captured document       Document                   news-doc  13,666,096

That's the shortest chain from a root to the document, and ◆ marks its holders. So the leak is a
listener that was never removed, whose callback captured the document.

Press Tab to see all the references to the document. Those that keep it alive come first. Any others
are marked `weak`, `cut`, or `dead` for an uncut strong reference from an unreachable object. Press `q`
to quit.

## Trying a fix
The document in the second example leaks in two ways.

    tmp/whatholds examples/two-leaks.txt

Press `g`, type `doc` and press Enter. Its chain ends in a listener's reference, `captured`. Press `x`
to cut that, and the other leak shows:

    1 cut frees 0 bytes in 0 objects

      Reference                   Type                        ID       Retained
    ◆ root g_timers               TimerHeap                   timers     51,520
    ◆ → [0]                       Closure                     timer      51,320
    ◆ → target                    Element                     body       51,300
      → owner                     Document                    doc         1,000

`target` is selected now. Press `x` again, and the page says "The cuts free it." Then press `c` to list
the cuts:

    2 cuts free 51,300 bytes in 3 objects

    Reference                                              From     To    Saves
    captured                                               listener doc  51,300
    target                                                 timer    body 51,300

A cut *saves* the bytes that would be reachable again if it alone were restored. So both of these
fixes are needed, and one that saves 0 can be skipped if you make all the others. In that list, `x`
restores a cut, `i` shows both of its ends, and the other keys act on the object that it leads to.

While there are cuts, every figure and chain is that of the file without those lines. A cut is of one
line, so a repeat of it still holds, and a weak reference can't be cut. What's cut stays under
"Referenced by" and "Refers to", marked `cut`. The selection stays on the same object, type or
reference, or if that's gone, at the same position. Esc restores no cut. The file is never changed,
and the cuts end when you quit.

## Writing a snapshot
A snapshot is UTF-8 text, whose lines end in LF or CR LF. They may come in any order, and blank ones
and those that begin with `#` are skipped.

| Line | Meaning |
|-|-|
| `object ID SIZE TYPE` | An object, with its own size in bytes |
| `root ID [NAME]` | The program always holds this object |
| `ref FROM TO [NAME]` | A strong reference, and the name of its field |
| `weak FROM TO [NAME]` | A weak reference, which keeps nothing alive |

An ID is any one word, such as an address. A TYPE or a NAME is the rest of the line, so it may have
spaces. A root or a reference may be repeated.

A file with a malformed line, an ID that's declared twice or never, or sizes that add up to 2^63 bytes
is refused with the line's number, and the exit code is 1. A line with a CR inside it is malformed,
even if it's a comment, since it may be two lines.

No last line is required, so a file that's cut short may load and mislead. The first 55 lines of
examples/closed-tab.txt load, and call its 13 MiB leak unreachable.

## Looking by type
Press `t` to list the types by their totals. A type's *total* is the bytes that at least one of its
objects retains alone. It leaves out memory that they only share, so removing all of them can free more
than the total.

Press `/` to search the types by name. Once the search has some text and finds a type, a line gives one
total for all the types that it lists. This is a search of examples/closed-tab.txt:

    Search: listener
    Total: 13,666,576 bytes retained by 3 objects of 2 types

      Retained       Share        Own Objects Type
    13,666,576 ████▊   80%        256       1 Vector<Listener>
    13,666,320 ████▊   80%        128       2 Listener

That's the total that they'd have if they were one type, under the present cuts. So it can be less
than the sum of the rows. Here the vector holds both listeners, and their bytes count once.

## The keys
| Key | What it does |
|-|-|
| ↑ ↓ PgUp PgDn Home End | Select a row |
| → | Descend into what the selected object holds |
| ← or Backspace | Go up a level, or back |
| Esc | Go back to the page before |
| Enter | Open the selected object, or list the objects of the selected type |
| Tab | On an open object, switch between its chain, what refers to it and what it refers to |
| i | Show the selected row's type, ID and reference in full |
| t, / | List the types by their totals, or search them by name |
| f, s | Filter by the selected object's type, or show that object in the tree |
| g | Go to an object by its ID |
| u | List the unreachable objects |
| x | On an open object or in the list of cuts, cut the selected root or reference, or restore it |
| z | Restore the latest cut |
| c | List the cuts, and what each one saves |
| ?, q | List the keys, or quit |

During a search, ↑ ↓ PgUp PgDn, Enter and Esc work as above, and the other keys edit its text. Ctrl-H
always does just what Backspace does, since some terminals send it for that key.

A name that's too long for its row ends in …, as in examples/long-names.txt, and `i` opens a box that
has all of it. ↑ ↓ PgUp PgDn scroll the box, and Esc or `i` closes it.

The list of keys wraps its descriptions, and ↑ ↓ PgUp PgDn scroll it. Esc, Enter, `?` or `q` closes it.

## Limits
The terminal needs at least 40 columns by 10 rows. From that size up, every list shows its selected
row and a search shows its total. Legends, separators and other sentences give way to them.

Three million objects with nine million references took 14 seconds and 1.5 GB to load, and then no
key for browsing took more than a second. A cut or a restore repeats the analysis, which took a third
of the time of loading, and the peak then stayed at 2.4 GB. The list of cuts takes a search for every
64 cuts. With 200 that each lead to the same million objects, a restore there took a third too.

You can type ahead while the program is busy, and each key acts in its turn. There are two limits,
which come from what a terminal sends. Alt with a letter counts as Esc and then that letter. And Esc
that's followed at once by `[` or a capital O may be read as the start of a key such as an arrow.

## What's proved
`stet prove` checks the claims below. They say that an answer is right if the program gives one, and
none is about the screen.

**Reading,** for any file. src/grammar.stet defines what a file says, and src/format.stet and
src/snapshot.stet have the claims.

- The snapshot has just the objects, sizes, types, roots, and strong and weak references that the
  lines give, with their names. Objects, and each one's references, are in the order of the lines.
- A file is refused exactly when it has one of the mistakes above, and the number is that of a line
  with a mistake.
- A line with a CR inside it is a mistake, so no line can hide behind one.
- Any ID that can be declared can also be used in a `root`, `ref` or `weak` line.
- An ID finds the one object that has it. Objects have the same type exactly when its name is the
  same.

**The analysis,** for any snapshot. src/meaning.stet defines the terms, and src/analysis.stet has the
claims.

- An object's retained size is exactly the bytes that would become unreachable without it, and its
  count is exactly those objects.
- An object's holder is the nearest object that all paths to it cross.
- An object has a chain exactly when it's reachable. The chain is made of the snapshot's own strong
  references, starts at a root, and no chain is shorter.
- Weak references keep nothing alive, and none is in a chain.
- A type's total is exactly the bytes that at least one of its objects retains, each counted once.
- An object is called a root, or held by another of its own type, exactly when it is.
- The unreachable total is exactly the bytes that no root keeps alive.

**Cuts,** for any snapshot and any cuts. src/trial.stet, src/savings.stet and the end of
src/meaning.stet have the claims.

- What's proved of the analysis and the lists holds with cuts too, and no chain has a cut reference.
- Retained sizes and counts, holders, types' totals and the paths to each object are those of a
  snapshot that lacks the cut references.
- The bytes and objects that the cuts free are exactly those that are reachable in the file and
  aren't now.
- Each cut saves exactly the bytes that are unreachable, and wouldn't be if it alone were restored.
- Cutting or restoring a reference changes no object, reference or other cut. So once all are
  restored, in any order, the sizes, holders and totals are the file's again.

**The lists,** for any snapshot. src/listing.stet and src/marks.stet have the claims.

- A level of the tree, a type's objects and the unreachable objects are each exactly those that
  belong there, once each and largest first, with ties as NOTES.md says.
- The list of types is exactly those that match the search and have a reachable object, once each
  and largest total first, with the right counts and own sizes.
- A search has a total exactly when it has some text and lists a type. Its bytes are exactly those
  that at least one object of a listed type retains, each counted once, and its objects are the sum
  of the rows' counts. The bytes are never less than a row's, or more than all that's reachable.
- An open object's tabs have its shortest chain, and every reference to it and from it, once each.
  The referrers that keep it alive come first.
- ◆ goes to exactly the other objects that all paths to the open one cross, and to none if the open
  one is unreachable.
- A reference is called cut exactly when it is. Any other is called a root, weak or dead exactly when
  it is one. A dead one is a strong reference from an unreachable object.
- The list of cuts has each cut, oldest first, with what it saves.

**Going back.** When you leave a page, the program keeps a bookmark of its list, its search and what
was selected. src/app.stet and src/page.stet have the claims.

- Only a move to a different list adds a bookmark.
- Going back opens the list, search and selection that the last bookmark names. It removes just that
  bookmark, and changes no cut. If what was selected is no longer listed, the row at its position is
  selected, or else the last row.
- A cut or a restore reopens the page from a bookmark in the same way, and leaves the way back as it
  was.

**Long names.** src/dialogs.stet claims that breaking a name into lines loses no character.

## What's only tested
`stet test --scripts` runs the tests, and the scripts that drive the built program. The analysis, the
screen and the keys are compared with a slow model, which shares no code with the program.

- **The screen.** It's only tested that each answer is drawn in the right row and column, that the
  trail of holders is right, and what each share is of. Every kind of page is compared, line by line,
  with the model's on made-up snapshots of up to 12 objects: with no cuts, with some, and after they're
  restored in any order. Bars and the box that `g` opens have only examples, and colors aren't tested.
- **What fits.** Tables, trails, titles, short pages and the box of names are tested on made-up names
  and sizes, and so is reading the whole list of keys. Which names the box has is only tested too.
- **The keys.** It's only tested which list each key opens, what it cuts or restores, whether it adds a
  bookmark or goes back, which row is selected and which tab is highlighted. Made-up runs of keys are
  compared with the model too.
- **Keeping your place.** It's only tested that a bookmark has the right list, search and selection in
  the first place, so your place isn't proved to be kept. It's also only tested that a page that's
  opened or reopened has the rows and total of the present cuts, and which object, type or reference
  each row stands for.
- **Typing ahead.** Made-up runs of keys, pastes and clicks are sent to the whole program in bursts,
  and have to leave the same screen as they do one at a time. A script types during a long cut.
- **The line of a search's total.** Tests check its words and its number of types, that it follows each
  letter and that it fits on a small screen. A script checks that a letter takes at most a second on a
  million objects.
- **Ties between chains.** When several are shortest, the one that's shown is compared with the model's.
- **Deleting a line.** It's only tested that deleting the cut lines from the file gives the snapshot that
  the proofs compare cuts with, and shows the same chain when several are shortest.
- **Refusals.** Their words are only tested, and so is which line is named when several have mistakes.
- **Finishing.** It's only tested that the program finishes reading a file, analyzing it and working out
  what cuts save, and a script runs it on a million objects. As it runs, it checks that no index is out
  of range, no sum overflows, no weak reference is cut and no share is more than its whole.
- **Memory.** A page that's left keeps no rows, so Esc lists them again. A script leaves hundreds of
  long lists of every kind, and checks that the peak grows by at most a quarter. It checks the same
  of cutting and restoring a million objects ten more times.

## The code
| In src/ | What it has |
|-|-|
| main, type_ahead | The command line, the terminal, and reading keys that are typed ahead |
| snapshot, format | A snapshot with its cuts, and reading one |
| analysis | All that's worked out from a snapshot |
| chains | The shortest chains |
| live, dominators, tree | The dominator tree |
| totals, groups | The sums for objects and for types |
| trial, savings | What the cuts free, and what each one saves |
| grammar, meaning, proofs/ | The definitions that the claims use, and the longer proofs |
| listing, marks | The rows of each list, and what an open object's rows are marked with |
| page, app | A list with its selection and its bookmark, and moving from page to page |
| view, shortcuts, dialogs | The whole screen, what each key does, and the three boxes |
| object_lists, type_list, object_page, cut_list | The parts and the columns of each kind of page |
| panels, tables, cells | Drawing the parts and the columns that fit |

A module's tests are beside it, in a .tests file of the same name. These files have the rest:

| File | What it has |
|-|-|
| src/cuts.tests | Cutting and restoring, on every page |
| src/model.tests, model_pages.tests, model_keys.tests | The slow model |
| src/screens.tests | The comparison of whole screens with the model |
| src/explorer.tests, frames.tests, samples.tests | Helpers that run the screen with no terminal, read it back, and give tests their inputs |
| test/ | The scripts, their driver, and the names of the keys for all the tests |
