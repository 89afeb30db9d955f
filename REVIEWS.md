# Reviews

## 2027-01-08, at bf879e4
One bug, in speed. No wrong answer or lost data was found.

### Bug: adding one shared file to many sections takes quadratic time
**Input.** On a new volume with room to spare, with n = 40,000:
1. Create n sections, `s0`, `s1` and so on, each as "x", and `book`, which includes each of them once.
2. Create n entries, each as "y", and `glossary`, which includes each of them once.
3. Create n manuals, each as one inclusion of `book`.
4. For each section in turn, `append(section, [:include("glossary")])`. Nothing is read in between.

**The right answer** is a few seconds at most. With step 4 before step 3, the same calls give the same image, byte for byte, in 0.15 s. Each section has just one direct user and one byte, so none of the growing costs that README.md lists applies. tests/linking_time.tests says that the time to link files mustn't grow with the square of their number.

**What it did.** The answers were right, but it took over four minutes:

| n | Steps 1, 2, 3, 4 | Steps 1, 2, 4, 3 |
|-:|-:|-:|
| 10,000 | 14 s | 0.04 s |
| 20,000 | 53 s | 0.09 s |
| 40,000 | 255 s | 0.15 s |

`supersede` grows in the same way if each section instead includes a notice of its own, and step 4 supersedes each notice with `glossary`: 0.5 s for n = 4,000, and 2.3 s for 8,000. All of this needs a volume on the scale of the tickets' largest cases, and not SPEC.md's hundreds of manuals.

### For the owner to decide
README.md or NOTES.md names each of these gaps, so they aren't counted as bugs.
- **An image from someone else loads safely, but may not be safe to read.** One of 3,767 bytes, in which each of d1 to d62 includes the one before twice, loads with a capacity of 1. Reading all of d62 then ends the program, out of memory. Another has a chain of 30,000 files, and a file that includes the chain's top 30,000 times. That file has only 30,000 bytes, so checking `size` doesn't help, and reading it takes 9 s. Should rule 9 cover reading what was loaded?
- **An edit can miss a notice that's empty for the moment.** m includes an empty n, and then has "Body". Insert "Title" at offset 0, and write "WARN" to n: m reads "WARNTitleBody". Empty n again, erase all 9 bytes of m, and write "WARN" to n: the erased manual reads "WARN".
- **A new notice can't wrap the one that it supersedes.** If w is "Hot" and then includes n, superseding n with w is refused with the loop w, w. This is the open question in NOTES.md.
- **Superseding many notices in one book is quadratic,** since each call goes over the whole book. For a book of 100,000 different notices, superseding them all takes 11 s.

### What was tried
All of it went through a separate program that imports the package.
- A million random calls, compared with a model written in Python for this review. They covered every editing, reading, saving and loading call, each refusal and what it holds, and the length of each loop shown. They used full volumes, empty files, files around 2^63 bytes, offsets of 2^63 - 1, and odd names (empty, with a NUL, and two spellings of é). All agreed.
- 100,000 images with a right check value, written from README.md's layout, many of them then altered. They had shuffled files, loops, repeated names, bad UTF-8, huge counts and an image inside a file. Each was refused for the right reason, or loaded and saved again as the right bytes.
- The time to link random and layered volumes of up to 100,000 files in shuffled order, and 100,000 calls each of `save_only`, `where_used`, `read`, `write`, `append`, `freeze`, `destroy` and `supersede` on a large volume. None took more than a few seconds.
