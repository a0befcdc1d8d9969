# Notes

## Open questions about the spec
- **What is a type's total?** The spec only says that it counts no byte twice. Here it's the bytes
  that at least one object of the type retains. Memory that two such objects share, and that neither
  retains alone, is left out, so removing all of a type's objects can free more than its total.
- **What is a "plain snapshot"?** The spec gives no format, so README.md defines one, in lines of
  text. No browser's own format is read.

## Rules that must always hold
1. An object's retained size is exactly the bytes that would become unreachable without it.
2. Each object is placed under the nearest object that all paths to it must cross.
3. The chain that I'm shown is real, starts at a root, and no chain to that object is shorter.
4. A weak reference never keeps anything alive, and never appears in a chain.
5. A type's total never counts the same bytes twice, even when its objects hold one another.
6. A snapshot with a mistake in it is refused, with the line, and never shown with wrong numbers.
