# inlay
inlay is a Stet package for documents that share text, such as manuals that all repeat one safety notice. It gives your program a simulated volume, in memory, whose files can include other files, live. Correct the notice once, and every manual that includes it shows the correction, while its readers see one ordinary stream of bytes.

It's proved that a read gives exactly the bytes of the fully expanded document, that an inclusion which would make a loop is refused, and that a file can't be destroyed while another includes it. Speed, and some details of refusals, are only tested. [What's proved](#whats-proved) and [What's only tested](#whats-only-tested) have the full lists.

## A first program
With this package in a folder named inlay, run these commands from the folder above it. They make a program, and add the package to it.

```sh
stet new manuals tool empty
cd manuals
stet add ../inlay docs/inlay
```

Replace src/main.stet with this, which corrects a notice, reads a manual, and then tries to make a loop:

```stet
import docs/inlay { Volume }

fn main() {
  var volume = Volume(capacity: 1 << 20)
  volume.create("notice", [:bytes("Wait 5 minutes.")])
  volume.create("kettle", [:bytes("Unplug it. "), :include("notice")])

  volume.write("notice", [:bytes("Wait 30 minutes.")])
  Console.print(volume.read_all("kettle").utf8_lossy())

  volume.append("notice", [:include("kettle")]) catch problem { Console.print("{problem}") }
}
```

Build the program, and run it:

```sh
stet build
tmp/main
```

It prints:

```text
Unplug it. Wait 30 minutes.
that would create a loop: notice -> kettle -> notice
```

demo/main.stet is a longer example. To try it, run `stet run demo/main.stet` in this package's folder.

## Calls
A file is written as a list of parts, each `:bytes(…)` or `:include(name)`. Offsets and sizes always count the bytes of the expanded file.

| Call | What it does |
|-|-|
| `Volume(capacity)` | Return an empty volume with room for that many of the files' own bytes. A capacity is from 0 to 2^56, so for no limit, give `1 << 56`. Memory is taken only as it's needed. |
| `create(name, parts)`, `write(name, parts)` | Make a file, or replace all of its content. |
| `append(name, parts)`, `insert(name, offset, parts)`, `erase(name, offset, count)`, `replace(name, offset, count, parts)` | Edit a file. A range may cover a whole inclusion, which takes it out, but not part of one. |
| `exclude(name, target)` | Take every direct inclusion of `target` out of a file. |
| `supersede(old_name, new_name)` | Turn every direct inclusion of the old file into one of the new file, and return the names of the files that changed, sorted. The old file stays. If the new file includes the old one, however indirectly, that's refused as a loop. |
| `read(name, offset, count)`, `read_all(name)` | Return a range, cut short at the file's end, or the whole file. A result that doesn't fit in memory ends the program, so check `size` first if you didn't write the file. |
| `read_into(name, offset, edit buffer)` | Fill your buffer, and return how many bytes it got. This streams a file of any size. |
| `included_by(name)`, `where_used(name)` | List the files that include this one directly, or at any depth. |
| `inclusions(name)` | List what a file includes, with each one's offset and size. |
| `freeze(name, copy_name)` | Copy the expanded bytes to a new, read-only file that includes nothing. It can still be read, included, frozen and destroyed. |
| `destroy(name)` | Destroy a file that nothing includes. |
| `save()`, `save_only(names)` | Return an image of the whole volume, or of the named files and all that they include. |
| `Volume.load(image, capacity)` | Return a new volume that has an image's files, with their live inclusions and frozen copies. Its capacity has the same limits. |
| `size(name)`, `has(name)`, `list()`, `bytes_used()`, `bytes_read()` | Ask about a file or the volume. |

A refused call fails with a `Problem`, and changes no file. Its cases are `:would_loop(names)`, `:in_use(users)`, `:inside_inclusion(name)`, `:past_end(size)`, `:not_found(name)`, `:already_exists(name)`, `:full(missing_bytes)`, `:too_large(name)`, `:frozen(name)` and `:damaged`.

To wrap an old notice in a new one, supersede it first, and then include it in the new file. The other order is refused as a loop.

```stet
volume.create("warning", [:bytes("Hot. ")])
volume.supersede("notice", "warning")
volume.append("warning", [:include("notice")])
```

## Saving and loading
An image is bytes to keep wherever you like. It holds each file's name, own bytes and inclusions, and nothing of the volume's past or its capacity, so the same files always give the same image.

```stet
image = volume.save_only(["kettle"])
var translation = Volume.load(image, capacity: 1 << 20)
```

`load` refuses an image, in this order:
1. As `:damaged`, if it departs in any way from [the layout](#the-layout-of-an-image). The check value catches accidents, and not someone who means to alter an image.
2. As `:would_loop(names)`, with one of its loops, whose first name is repeated at the end.
3. As `:full(missing_bytes)`, if the files' own bytes don't fit in the capacity.

Any bytes are safe to load, but reading what was loaded has no limit of its own. It costs what reading the same files would if they were built by hand.

## What's proved
A file's *source* is the list of its own bytes and its inclusions. Its *document* is what a reader sees: the source, with each inclusion replaced by the included file's document. An *edit* is an `append`, `insert`, `erase` or `replace`. A file is *too large* if its document has 2^63 bytes or more. volume/contents.stet and terms.stet define the words that the claims use.

These rules hold after any sequence of calls, on a new volume or a loaded one. Nothing is proved about time or memory, so a call can still be very slow, or run out of memory and end the program.

- **Reading.** `read`, `read_all` and `read_into` give exactly the document's bytes in the range asked for, and `size` gives its size. They're refused just when the file is missing or too large at the time, and they change no file.
- **Corrections.** A document always shows what its included files hold now.
- **Changes.** `create` and `write` give a file just the parts that you pass. An edit replaces just its range, and the inclusions on each side stay live. `exclude` takes out just the inclusions that it names, and returns their number. Every other file keeps its source, and reads as it did unless it includes the changed file, at any depth.
- **Superseding.** Once you've superseded one file with another, the new one is included wherever the old one was, and nothing includes the old one, which reads as it did. Every other byte and inclusion stays in its place, and no content is read or stored. The call returns just the files that included the old one. Superseding a file with itself changes nothing, and returns no names.
- **Freezing.** A frozen copy holds the original's document and includes nothing. It stays frozen and reads the same until it's destroyed. Any write, edit or exclusion on it fails with `:frozen` and its name, ahead of any other refusal, and even if it would change nothing. A file that `create` makes isn't frozen.
- **Saving.** An image has just the files asked for and all that they include, each once. Given a capacity of at least the saved volume's `bytes_used()`, it loads back as just those files, with the same names, sources, documents and frozen copies (proved.stet). Saving changes no file, and is refused just when a name is missing.
- **Loading.** `load` fails with `:damaged` just when the bytes aren't in the layout. A good image is always damaged once it's cut short, added to or changed in one byte. The only other refusals are `:would_loop`, with a loop that the image really has, and `:full`, with the exact number of bytes missing. Otherwise the new volume has just the image's files, and has read nothing. These proofs rely on the claims of std's CRC-32.
- **Loops.** No file includes itself, however indirectly. A `write`, edit or `supersede` that would make a loop fails with `:would_loop`, and shows a loop that it would really close. Another refusal may come first, if a name is missing, the file is frozen, or an edit's range is bad or its file is too large.
- **Destroying.** `destroy` succeeds just when the file exists and no file includes it, and fails with `:in_use` if one does. `:in_use`, `included_by` and `where_used` name all the right files and no others.
- **Seeking.** A read that succeeds adds to `bytes_read()` just as many bytes as it returns. Only volume/disk.stet can read the disk, and the proof trusts it to count what it reads.
- **Refusals.** A refused call changes no file.
  - `create`, `write`, `exclude` and `freeze` are refused only if a name is missing or taken, the file to change is frozen, there would be a loop, or the result would be over the capacity or too large.
  - An edit is refused if its range is past the end or splits an inclusion. Beyond that, it's refused only for the reasons above, or because its file is too large already. The proof doesn't count the space that the edit frees.
  - `supersede` is refused only for a loop, or as `:not_found`, for the old name first.
- **Space.** `bytes_used()` is the total of the files' own bytes, and is never over the capacity that you gave.
- **Panics and ending.** Every call ends, even loading any bytes at all, and none panics except as [Limits](#limits) says.

## What's only tested
Tests check these things, but no proof covers them:
- That an edit is refused if its file is too large, or if it would make it so.
- That a nearly full volume accepts an edit that needs the space which it frees.
- Whether an edit keeps an empty inclusion at the very edge of its range, and on which side.
- That the loop shown is the shortest through the first inclusion at fault, or for `supersede` the shortest of all.
- Which `Problem` a refusal gives, and what it holds, wherever the rules above don't say. That includes the `:would_loop` for a new file that includes itself.
- That the same files always give the same image, in order of name.
- That the layout on this page is the one that the claims use, in volume/image.stet.
- That an image which has a loop and doesn't fit is refused for its loop.
- What `inclusions` and `list` return, and that lists of names are sorted and have no repeats.
- That a change marks no more tables than it has to, that maps stay short, and that a file's dead bytes are reclaimed with the same work whatever other files there are.
- That these are quick: linking a long chain in any order, sharing a file among a book's sections, being refused a short loop, asking for many sizes that are too large, rewriting a file beside many others, superseding, saving and loading.

The tests compare long runs of random calls with a plain version that expands everything afresh (tests/model.tests), with runs of bytes that are short enough to join and ones that aren't. Those runs compare each image with one that's written from the layout below (tests/layout.tests), and go on with a loaded volume. The tests also try a chain of 100,000 inclusions, a file of 2^63 - 1 bytes, and a file that has outgrown that.

To check the proofs and run the tests yourself, run `stet prove --thorough` and then `stet test --thorough` in this package's folder.

## Limits
These limits are checked at run time. A negative offset or count is a caller's mistake that panics. So is a capacity below 0 or above 2^56, for a new volume or a loaded one. The volume would also panic if its count of bytes read ever reached 2^63, if it had to look for a rank beyond 2^63 or -2^63, or if it held over 2^56 bytes in memory.

`stet add` doesn't use the claims, so it still reports a few guards and six loops that may not end. `stet prove deps` checks the package's proofs in your project. A function of yours that calls the package can have `claim terminates`, but a program that says `must terminate` is refused.

## Costs
bench/main.stet times 500 manuals of 800 kB, each with 400 inclusions that lead to one notice. On one core, with a peak of 860 MB for 200 MB of manuals, their image and 400 MB of frozen copies:

| Job | Time |
|-|-:|
| Seek at random and read 64 bytes | 1 µs |
| Read a whole manual | 110 µs |
| Lengthen the notice, marking 600 tables | 300 µs |
| Recalculate one manual's table | 5 µs |
| Save the volume, as 200 MB | 0.3 s |
| Load it | 0.3 s |
| Freeze a manual | 1 ms |
| Supersede a file that the manuals include 2,000 times | 1 ms |
| Insert a byte at random in a file of 1 MB | 3 µs |

Saving and loading take time and memory in proportion to the image, apart from sorting the names. A chain of 100,000 files with shuffled names takes 0.1 s each way, and one of a million takes 1 s.

Some costs grow with the volume:
- An edit's time grows with the runs and inclusions that come after it in its own file. `exclude` goes over all of them.
- An inclusion that goes against the ranks takes time for the files and parts in its way, above or below, whichever are fewer. Sharing one file among a book's sections pays that only a few times, but some arrangements pay it often. Adding 300,000 inclusions in no order to a deep tangle of 100,000 files can take 4 s. Appending each of 1,000 files that have 100 inclusions to each of 1,000 that have 200 users can take 10 s, and it's far quicker to add a file's inclusions in one call.
- Refusing a loop goes over the files and parts that are near each of its ends, until the two searches meet, and nothing is remembered for the next refusal. So a long loop costs more, and so does a short one that has many files beside both ends, as when a book is appended to a notice that all of its sections include.
- `supersede` searches for a loop at most once, goes once over the map of each file that it changes, and sorts their names. That takes 20 ms for 100,000 files, and 0.25 s for a million.
- A change of length visits each file that includes the changed one, even one that's too large, and their tables are then recalculated whole. So adding 20,000 empty sections to one book, and filling each as you go, takes 0.4 s, and twice as many take four times as long. It's quicker to fill a section and then include it.
- A read follows every level of an inclusion each time that it appears.

## The layout of an image
This is version 1 of the layout. A *number* is 8 bytes, unsigned and little-endian. There's no padding.

| Field | Bytes |
|-|-|
| Signature | The 8 ASCII bytes `INLAYVOL` |
| Version | A number, which is 1 |
| Files | A number, and then that many files |
| Check value | 4 bytes, little-endian: the CRC-32 of all the bytes before it, as zlib, gzip and PNG compute it. Nothing follows it. |

Each file is:

| Field | Bytes |
|-|-|
| Name | A number, and then that many bytes of UTF-8. It may be empty. No two files have the same name. |
| Kind | 1 byte: 0 for an ordinary file, or 1 for a frozen copy |
| Own bytes | A number, and then that many bytes |
| Inclusions | A number, and then that many inclusions, in the order that a reader meets them. A frozen copy has none. |

Each inclusion is:

| Field | Bytes |
|-|-|
| Offset | A number: how many of the file's own bytes come before it. It's at least the offset of the inclusion before it, and at most the size of the own bytes. |
| Target | A number: the included file's position among the image's files, counted from 0 |

Saving sorts the files by name, byte by byte, but they load in any order. If b is "!", and a is "x", an inclusion of b and "y", the image is, in hex:

```text
494e4c4159564f4c 0100000000000000 0200000000000000              INLAYVOL, version 1, 2 files
0100000000000000 61 00 0200000000000000 7879 0100000000000000   a, ordinary, "xy", 1 inclusion:
0100000000000000 0100000000000000                                 after 1 byte, of file 1
0100000000000000 62 00 0100000000000000 21 0000000000000000     b, ordinary, "!", no inclusions
f193ed34                                                        the check value
```

## How it works
- A file's **block map** lists runs of bytes on the disk and inclusions of other files. Its **offset table** says where each of those ends, so a seek is one binary search for each level of inclusion, to any depth.
- When a file changes length, **back references** mark the tables above it for recalculation, by clearing them. A table is recalculated from sizes alone when it's next needed, which is why reading takes a volume that can be edited. A file that's found to be too large is remembered as such, until its table is next marked.
- Every file has a higher **rank** than those that it includes, so most inclusions need no search for a loop. One that goes against the ranks searches both up and down. If the searches meet, that's the loop. Otherwise it moves the files that are in its way, on whichever side is less work, and the more work that is, the further it moves them.
- **Loading** ranks all the files in one pass, and leaves each offset table for its first reader. Saving and loading each hold one more copy of the files while they work, beside the volume and the image.
- The **disk** is in memory, with a log for each file, so reclaiming one file's dead bytes never involves another. `write` and `destroy` drop the old log at once. An edit compacts it once about half of it is dead, and for that moment holds a second copy of the file's live bytes.
