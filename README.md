# What Holds This Memory

A full-screen terminal program that shows which objects in a memory snapshot keep others alive, and
the chain of references that stops each from being freed.

    stet build -o tmp/whatholds
    tmp/whatholds examples/closed-tab.txt

In that example a tab was closed, and 13 MiB stayed. Press → four times to follow the memory down to
the tab's document, and Enter to see what holds it:

    It retains 13,666,096 bytes in 10 objects, and its own size is 24,576.
    Its nearest holder is Closure relayout.
      Reference                 Type                       ID          Retained
    ◆ root g_event_bus          EventBus                   events    13,667,088
    ◆ → listeners               Vector<Listener>           listeners 13,666,576
    ◆ → [0]                     Listener                   on-resize 13,666,256
    ◆ → callback                Closure                    relayout  13,666,192
      → captured document       Document                   news-doc  13,666,096

An object's *retained* size is the bytes that would become unreachable without it, including its own.
Each object is listed under its nearest *holder*, which is an object that all paths to it cross, and
◆ marks the holders in a chain. The Holds column counts the other objects that it retains.

| Key | What it does |
|-|-|
| ↑ ↓ PgUp PgDn Home End | Select a row |
| → | Descend into what the selected object holds |
| ← or Backspace | Go up a level, or back |
| Esc | Go back to the page before |
| Enter | Open the selected object, or list the objects of the selected type |
| Tab | On an open object, switch between its chain, what refers to it and what it refers to |
| t, / | List the types by their totals, or search them by name |
| f, s | Filter by the selected object's type, or show that object in the tree |
| g | Go to an object by its ID |
| u | List the unreachable objects |
| ?, q | List the keys, or quit |

## Snapshots
A snapshot is UTF-8 text. Its lines may come in any order, and blank ones and those that begin with
`#` are skipped.

| Line | Meaning |
|-|-|
| `object ID SIZE TYPE` | An object, with its own size in bytes |
| `root ID [NAME]` | The program always holds this object |
| `ref FROM TO [NAME]` | A strong reference, and the name of its field |
| `weak FROM TO [NAME]` | A weak reference, which keeps nothing alive |

An ID is any one word, such as an address. A TYPE or a NAME is the rest of the line, so it may have
spaces. A file with a malformed line, an ID that's declared twice or never, or sizes that add up to
2^63 bytes is refused with the line's number, and the exit code is 1.

Three million objects with nine million references took 14 seconds and 1.5 GB to load, and then no
key took more than a second.

## What's proved
These hold for every snapshot, once it has been read. src/meaning.stet defines their terms, and
src/analysis.stet has the claims.

- An object's retained size is exactly the bytes that would become unreachable without it.
- An object's holder is the nearest object that all paths to it cross.
- An object has a chain exactly when it's reachable. The chain is made of the snapshot's own strong
  references, starts at a root, and no chain is shorter.
- Weak references keep nothing alive, and none is in a chain.
- A type's total is exactly the bytes that at least one of its objects retains, each counted once.

The proofs are about answers that are returned. That the analysis finishes is tested, and indexes
and sums are checked as it runs.

## What's only tested
Reading the file is only tested, and so is all that's between those answers and the screen: the
lists and their order, the counts of objects, the types' own sizes, the unreachable total, the
percentages, the marks and the keys. The analysis is also compared with a slow model on made-up
snapshots, and a script runs the built program on a million objects.

## The code
| In src/ | What it has |
|-|-|
| snapshot, format | A snapshot, and reading one |
| analysis | All that's worked out from a snapshot |
| chains | The shortest chains |
| live, dominators, tree | The dominator tree |
| totals, groups | The sums for objects and for types |
| meaning, proofs/ | The definitions that the claims use, and the longer proofs |
| listing, app | The lists, and moving between them |
| view, object_lists, type_list, object_page, dialogs, cells | The screen and its keys |
