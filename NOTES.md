# Notes

## Rules that must always hold
1. Reading any range gives exactly the bytes of the fully expanded document, so a correction appears at once in every file that includes it, however indirectly.
2. An inclusion that would create a loop is refused, with the loop shown.
3. A file can't be destroyed while another still includes it.
4. Seeking reads none of the content before the target.
5. A frozen copy reads the same for as long as it exists.
6. A change that's refused changes no file.
7. Whatever is saved loads back as the same files, with the same live inclusions and frozen copies.
8. No bytes that are loaded can crash or hang the program, or give a volume that breaks a rule. Reading what was loaded has no limit of its own, and costs what it would if the files were built by hand.
9. Once a file has been superseded with another, the new one is included wherever the old one was, and nothing includes the old one. No file's own bytes change, and no other inclusion does.
10. A file is refused as too large only for as long as it is too large. Even if some are, asking for every file's size, with no change in between, takes time roughly in proportion to the volume's files and their parts.
11. Over many rewrites of a file that has no inclusions and no users, the time for each doesn't grow with the number of other files, present or destroyed.

## Other rules
- A name is any text, compared byte for byte. There are no folders.
- A frozen copy takes capacity for all of its bytes. Inclusions and names take none.
- An edit that's refused for splitting an inclusion names the included file.
- An inclusion of an empty file still counts as a use. Text inserted at its offset goes after it. An erase removes it if it's strictly inside the range, as it would a filled one, and keeps it at the range's edge. `exclude` always removes it.
- A `create`, `write` or edit that would make its own file too large is refused. A file can still become too large through a change further down, or through superseding, and can be loaded so. Calls that need its offsets then fail with `:too_large`, but `write`, `exclude` and `destroy` work on it.
- The loop that superseding shows starts at a file whose inclusion would have changed, and goes on to the new file, so it never names the old one.
- Nothing is remembered about a superseded file, so it can be included again.
- `bytes_read()` also counts the bytes that the volume copies to freeze a file, save an image, join short runs or compact a log.
- Creating or freezing a file under a frozen copy's name is refused as already existing, and not as frozen.
