# What Holds This Memory

A full-screen terminal program that explores a memory snapshot.

## Snapshots
A snapshot is UTF-8 text. Its lines may come in any order, and blank ones and those that begin with
`#` are skipped.

| Line | Meaning |
|-|-|
| `object ID SIZE TYPE` | An object, with its own size in bytes |
| `root ID [NAME]` | The program always holds this object |
| `ref FROM TO [NAME]` | A strong reference, and the name of its field |
| `weak FROM TO [NAME]` | A weak reference, which keeps nothing alive |

An ID is any one word, such as an address. A TYPE or a NAME is the rest of the line, so it may have
spaces.
