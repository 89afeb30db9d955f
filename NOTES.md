# Notes

## Open questions
- **What is a frozen copy?** Here it's a new, ordinary file that holds the expanded bytes and includes nothing. Later corrections don't reach it, but it isn't read-only.
- **May a notice be edited through a manual that includes it?** Here it may not, since that would change every other manual by surprise. The edit is refused, and names the notice.
- **Does a simulated volume outlive the program?** Here it doesn't. Its disk is in memory, and has the capacity that the caller gives it.

## Rules that must always hold
1. Reading any range gives exactly the bytes of the fully expanded document.
2. A correction appears at once in every file that includes it, however indirectly.
3. An inclusion that would create a loop is refused, with the loop shown.
4. A file can't be destroyed while another still includes it.
5. Seeking reads none of the content before the target.
6. A frozen copy doesn't change when the files that it came from do.
7. A change that's refused changes no file.
