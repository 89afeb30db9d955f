# Notes

## Open questions
- **What is a frozen copy?** Here it's a new, ordinary file that holds the expanded bytes and includes nothing. Later corrections don't reach it, but it isn't read-only.
- **May a notice be edited through a manual that includes it?** Here it may not, since that would change every other manual by surprise. The edit is refused, and names the notice.
- **Does a simulated volume outlive the program?** Here it doesn't. Its disk is in memory, and has the capacity that the caller gives it.
- **Should a read that can't fit in memory be refused?** Here it isn't, and the calling program ends. One stored byte in 41 files that each include the one before twice expands to a terabyte, so `read_all` of someone else's file is a risk. The alternative is a limit that the caller sets, and a `Problem` beyond it. `read_into` is always safe.
- **May an edit remove an inclusion that the writer can't see?** Here it may: erasing the text around a notice that's empty for now takes the notice out, so its later wording never reaches that manual. The alternative is to keep empty inclusions until they're excluded by name.

## Rules that must always hold
1. Reading any range gives exactly the bytes of the fully expanded document.
2. A correction appears at once in every file that includes it, however indirectly.
3. An inclusion that would create a loop is refused, with the loop shown.
4. A file can't be destroyed while another still includes it.
5. Seeking reads none of the content before the target.
6. A frozen copy doesn't change when the files that it came from do.
7. A change that's refused changes no file.

## Other rules
- A name is any text, compared byte for byte. There are no folders.
- The capacity counts each file's own bytes, and all of a frozen copy's. Inclusions and names take none of it.
- An inclusion of an empty file still counts as a use. Text inserted at its offset goes after it, and erasing removes it only if it's strictly inside the range. `exclude` always removes it.
- A change that would expand the changed file to 2^63 bytes or more is refused. If it does that only to a file further up, it's accepted, and calls that need that file's offsets fail with `:too_large` until it shrinks. `write`, `exclude` and `destroy` still work on it.
- If a change would create several loops, the one shown is the shortest through the first inclusion at fault.
- `bytes_read()` also counts the bytes that the volume copies to freeze a file, join short runs or compact its disk.
