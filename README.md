# inlay
A simulated volume whose files can include other files, live. Correct a safety notice once, and every manual that includes it shows the correction, while its readers see one ordinary stream of bytes.

Add it to your program with `stet add PATH/TO/THIS/FOLDER docs/inlay`, and then:

```stet
import docs/inlay { Volume }

fn main() {
  var volume = Volume(capacity: 1 << 20)
  volume.create("notice", [:bytes("Wait 5 minutes.")])
  volume.create("kettle", [:bytes("Unplug it. "), :include("notice")])
  volume.write("notice", [:bytes("Wait 30 minutes.")])

  // Unplug it. Wait 30 minutes.
  Console.print(volume.read_all("kettle").utf8_lossy())

  // that would create a loop: notice -> kettle -> notice
  volume.append("notice", [:include("kettle")]) catch problem { Console.print("{problem}") }
}
```

demo/main.stet is a longer example: `stet build demo/main.stet -o tmp/demo && tmp/demo`.

## Calls
A file is written as a list of parts, each `:bytes(…)` or `:include(name)`. Offsets and sizes always count the bytes of the expanded file.

| Call | What it does |
|-|-|
| `create(name, parts)`, `write(name, parts)` | Make a file, or replace all of its content. |
| `append(name, parts)`, `insert(name, offset, parts)`, `erase(name, offset, count)`, `replace(name, offset, count, parts)` | Edit a file. A range may cover a whole inclusion, which takes it out, but not part of one. |
| `exclude(name, target)` | Take every direct inclusion of `target` out of a file. |
| `read(name, offset, count)`, `read_all(name)` | Return a range, cut short at the file's end, or the whole file. The result has to fit in memory. |
| `read_into(name, offset, edit buffer)` | Fill your buffer, and return how many bytes it got. This streams a file of any size. |
| `included_by(name)`, `where_used(name)` | List the files that include this one directly, or at any depth. |
| `inclusions(name)` | List what a file includes, with each one's offset and size. |
| `freeze(name, copy_name)` | Copy the expanded bytes to a new file that includes nothing. |
| `destroy(name)` | Destroy a file that nothing includes. |
| `size(name)`, `has(name)`, `list()`, `bytes_used()`, `bytes_read()` | Ask about a file or the volume. |

A refused call fails with a `Problem`, and changes no file. Its cases are `:would_loop(names)`, `:in_use(users)`, `:inside_inclusion(name)`, `:past_end(size)`, `:not_found(name)`, `:already_exists(name)`, `:full(missing_bytes)` and `:too_large(name)`.

## How it works
- A file's **block map** lists runs of bytes on the disk and inclusions of other files. Its **offset table** says where each of those ends, so a seek is one binary search for each level of inclusion, to any depth.
- When a file changes length, **back references** mark the tables above it as stale. A table is recalculated from sizes alone when it's next needed, which is why reading takes a volume that can be edited.
- The **disk** is a log in memory. It's compacted once about half of it is dead, and for that moment holds a second copy of the live bytes.

bench/main.stet times 500 manuals of 800 kB, each with 400 inclusions that lead to one notice. On one core, with a peak of 620 MB for 600 MB stored:

| Job | Time |
|-|-:|
| Seek at random and read 64 bytes | 1 µs |
| Read a whole manual | 110 µs |
| Lengthen the notice, marking 600 tables | 300 µs |
| Recalculate one manual's table | 5 µs |
| Freeze a manual | 1 ms |
| Insert a byte at random in a file of 1 MB | 3 µs |

An edit's time grows with the number of runs and inclusions that come after it in its own file.

## What's proved
- The back references never form a loop. When the check for loops refuses an inclusion, the files that it gives do form one. Turning those into names is only tested.
- `destroy` succeeds exactly when the file exists and has no back references, and otherwise changes nothing.
- A read that succeeds adds to `bytes_read()` just as many bytes as it returns, so none are counted for seeking.
- Offset tables stay in order, and searching one finds the first entry that ends after the offset.

The rest is only tested, including that reads give the right bytes, that corrections appear everywhere, that frozen copies stay as they were, that other refusals change nothing, and that the back references match the block maps. The tests compare long runs of random calls with a plain version that expands everything afresh (tests/model.tests). They also try a chain of 100,000 inclusions and a file of 2^63 - 1 bytes.

The package isn't proved free of panics. Many of its indexes and sums are checked at run time, and a negative offset or count is a caller's mistake that panics.
