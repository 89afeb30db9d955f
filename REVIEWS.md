# Reviews

## 2027-01-08, at bf879e4
One bug, in speed. No wrong answer or lost data was found.

### Bug: adding one shared file to many sections takes quadratic time
**Input.** On a new volume with room to spare, with n = 40,000:
1. Create n sections, `s0`, `s1` and so on, each as "x", and `book`, which includes each of them once.
2. Create n entries, each as "y", and `glossary`, which includes each of them once.
3. Create n manuals, each as one inclusion of `book`.
4. For each section in turn, `append(section, [:include("glossary")])`. Nothing is read in between.

**The right answer** is a few seconds at most. With step 4 before step 3, the same calls give the same image, byte for byte, in 0.15 s. Each section has just one direct user and one byte, so none of the growing costs that README.md lists applies. tests/linking_time.tests says that the time to link files mustn't grow with the square of their number.

**What it did.** The answers were right, but it took over four minutes:

| n | Steps 1, 2, 3, 4 | Steps 1, 2, 4, 3 |
|-:|-:|-:|
| 10,000 | 14 s | 0.04 s |
| 20,000 | 53 s | 0.09 s |
| 40,000 | 255 s | 0.15 s |

`supersede` grows in the same way if each section instead includes a notice of its own, and step 4 supersedes each notice with `glossary`: 0.5 s for n = 4,000, and 2.3 s for 8,000. All of this needs a volume on the scale of the tickets' largest cases, and not SPEC.md's hundreds of manuals.

### For the owner to decide
README.md or NOTES.md names each of these gaps, so they aren't counted as bugs.
- **An image from someone else loads safely, but may not be safe to read.** One of 3,767 bytes, in which each of d1 to d62 includes the one before twice, loads with a capacity of 1. Reading all of d62 then ends the program, out of memory. Another has a chain of 30,000 files, and a file that includes the chain's top 30,000 times. That file has only 30,000 bytes, so checking `size` doesn't help, and reading it takes 9 s. Should rule 9 cover reading what was loaded?
- **An edit can miss a notice that's empty for the moment.** m includes an empty n, and then has "Body". Insert "Title" at offset 0, and write "WARN" to n: m reads "WARNTitleBody". Empty n again, erase all 9 bytes of m, and write "WARN" to n: the erased manual reads "WARN".
- **A new notice can't wrap the one that it supersedes.** If w is "Hot" and then includes n, superseding n with w is refused with the loop w, w. This is the open question in NOTES.md.
- **Superseding many notices in one book is quadratic,** since each call goes over the whole book. For a book of 100,000 different notices, superseding them all takes 11 s.

### What was tried
All of it went through a separate program that imports the package.
- A million random calls, compared with a model written in Python for this review. They covered every editing, reading, saving and loading call, each refusal and what it holds, and the length of each loop shown. They used full volumes, empty files, files around 2^63 bytes, offsets of 2^63 - 1, and odd names (empty, with a NUL, and two spellings of é). All agreed.
- 100,000 images with a right check value, written from README.md's layout, many of them then altered. They had shuffled files, loops, repeated names, bad UTF-8, huge counts and an image inside a file. Each was refused for the right reason, or loaded and saved again as the right bytes.
- The time to link random and layered volumes of up to 100,000 files in shuffled order, and 100,000 calls each of `save_only`, `where_used`, `read`, `write`, `append`, `freeze`, `destroy` and `supersede` on a large volume. None took more than a few seconds.

## 2027-01-08, a second review, at 1b559ea
Two more bugs, both in the time that refused calls take. No wrong answer or lost data was found. Like the bug above, which is still open, each needs tens of thousands of files to hurt.

### Bug: asking each file's size takes quadratic time if the files are too large
**Input.** With n = 200,000:
1. Create `d0` as "a". Each of `d1` to `d62` includes the one before twice, and each later file, up to n files in all, includes the one before once.
2. Write "ab" to `d0`, which makes `d62` and every later file too large.
3. Save the volume, as 9.5 MB, and load it with a capacity of 2. Loading takes 0.1 s.
4. Call `size` once for each name in `list()`, catching `:too_large`.

**The right answer** is a few seconds at most. Without step 2, the same calls take 0.04 s. Step 4 changes nothing and reads no content, so none of the growing costs that README.md lists applies. A writer is unlikely to build this, but could be sent it, and README.md's advice for a file that you didn't write is to check `size` first. Rule 9 says that no loaded bytes can hang the program.

**What it did.** It refused the right number of files, but listing the sizes took over five minutes:

| n | All four steps | Without step 2 |
|-:|-:|-:|
| 50,000 | 12 s | 0.004 s |
| 100,000 | 58 s | 0.01 s |
| 200,000 | 326 s | 0.04 s |

### Bug: refusing a short loop in each of many sections takes quadratic time
**Input.** With n = 40,000:
1. Create n sections, each as "x", and `book`, which includes each of them once.
2. Create n manuals, each as one inclusion of `book`.
3. For each section in turn, `append(section, [:include("book")])`, catching `:would_loop`, as a batch job that was given the wrong name would.

**The right answer** is a few seconds at most. Each loop is just section, book, section, no file changes, and README.md lists no such cost. Without step 2, the same refusals take 0.02 s.

**What it did.** Every loop shown was right, but it took 114 s, and 20 to 32 s for n = 20,000. This resembles the first review's bug, but has no glossary and no call that succeeds, so try both once either is fixed.

### For the owner to decide
README.md names the first three costs, so they aren't counted as bugs.
- **Find and replace in a plain file is quadratic.** In a file of 100 MB with no inclusions, replacing 5 bytes with 5 others at every 1,000th offset takes 0.03 s from front to back. A second such pass, 500 bytes further on, takes 30 s. On a fresh file, going from back to front, which is the usual way to keep offsets valid, takes 36 s.
- **So is working at the front of a book.** Inserting 100,000 sections, each at offset 0, takes 31 s, and excluding them one by one takes 37 s.
- **So is including each section and then filling it,** which takes 29 s for 100,000.
- **Unrelated files slow a `write` down, even after they're destroyed.** Rewriting a draft of 100 kB that nothing includes, 100,000 times, takes 0.4 s. It takes 28 s beside 500 manuals that each include a one-byte notice 400 times, 99 s beside 100,000 manuals that include it once, and 24 s after those 100,000 have been destroyed. That's only 1 ms a call on average, so it isn't counted as a bug, but README.md's list of costs leaves it out.
- **A capacity below 0 or above 2^56 panics,** at the caller's line, and a constant one doesn't compile. So passing the largest Int to `Volume` or `Volume.load`, to mean "no limit", doesn't work. The parameter's type says so, but README.md doesn't, and "Checked at run time" leaves it out.

### What was tried
All of it went through a separate program that added the package by `stet add`. Apart from the above, all was as README.md says.
- README.md's example, and `stet prove deps`.
- Every `replace` range in every file of up to seven bytes, empty inclusions and filled ones, on a full volume, with five kinds of new parts: 700,000 edits. Then 100,000 random edits with runs on each side of the 512 bytes that are joined, while swapping between copies of the volume and loading it again. Refusals, documents, `inclusions` and images all agreed with a plain list that followed NOTES.md.
- A frozen copy of 4.4 GB, which saved and loaded back the same. Its image was damaged once a bit was changed beyond the first 2^32 bytes.
- Saving and loading 100,000 files whose names share long beginnings or ends, or collide under simple hashes: under a second each time.
- A million rounds of creating, superseding, freezing, editing, being refused and destroying, in which memory didn't grow, and 10,000 calls by tasks that shared one volume.
