# Notes

## Open questions
None.

## Rules that must always hold
1. Reading any range gives exactly the bytes of the fully expanded document.
2. A correction appears at once in every file that includes it, however indirectly.
3. An inclusion that would create a loop is refused, with the loop shown.
4. A file can't be destroyed while another still includes it.
5. Seeking reads none of the content before the target.
6. A frozen copy reads the same for as long as it exists.
7. A change that's refused changes no file.
8. Whatever is saved loads back as the same files, with the same live inclusions and frozen copies.
9. No bytes that are loaded can crash or hang the program, or give a volume that breaks a rule. Reading what was loaded has no limit of its own, and costs what it would if the files were built by hand.
10. Once a file has been superseded with another, the new one is included wherever the old one was, and nothing includes the old one.
11. Superseding changes no file's own bytes, and no other inclusion.
12. Asking for every file's size, with no change in between, takes time roughly in proportion to the volume's files and their parts, even if some are too large.
13. A file is refused as too large only for as long as it is too large.
14. Over many rewrites of a file that has no inclusions and no users, the time for each doesn't grow with the number of other files, present or destroyed.

## Other rules
- A name is any text, compared byte for byte. There are no folders.
- The capacity counts each file's own bytes, and all of a frozen copy's. Inclusions and names take none of it.
- A notice can't be edited through a manual. The edit is refused, and names the notice.
- Reading a whole file has no limit, since callers can ask its size or read a range.
- An inclusion of an empty file still counts as a use. Text inserted at its offset goes after it. An erase removes it if it's strictly inside the range, as it would a filled one, and keeps it at the range's edge. `exclude` always removes it.
- A `create`, `write` or edit that would expand its own file to 2^63 bytes or more is refused. If it does that only to a file further up, it's accepted, and calls that need that file's offsets fail with `:too_large` until it shrinks. `write`, `exclude` and `destroy` still work on it.
- If a change to one file would create several loops, the one shown is the shortest through the first inclusion at fault.
- `bytes_read()` also counts the bytes that the volume copies to freeze a file, save an image, join short runs or compact its disk. A loaded volume's count starts at zero.
- Any write, edit or exclusion on a frozen copy is refused as frozen, ahead of any other refusal, and even if it would change nothing. Creating or freezing a file under its name is still refused as already existing.
- An image holds the whole volume, or else the named files and all that they include. It has each file's own bytes once, and nothing of the volume's past or its capacity, so the same files always give the same image.
- Loading refuses an image as damaged, then as a loop, then as full. It accepts a file that's too large to read.
- Saving and loading take time and memory roughly in proportion to the image's length.
- Superseding is refused only if a file is missing, the old one first, or as a loop if the new file includes the old one, however indirectly. Size, a full volume and frozen copies never stop it, and a file that it makes too large is like one that a change further down has made so.
- The loop that superseding shows is a shortest one. It starts at a file whose inclusion would have changed, and goes on to the new file, so it never names the old one.
- Superseding a file with itself changes nothing and returns no names. Nothing is remembered about a superseded file, so it can be included again.
- Superseding reads no content, and its time doesn't grow with the square of the users, or of the inclusions in one file.
