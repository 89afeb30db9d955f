// Lemmas about where an extent's bytes appear in its file's document.

part of expansion

proof fn extent_appears(
  maps: [BlockMap],
  logs: [Log],
  contents: Contents,
  file: FileId,
  index: Int,
) {
  spec map = maps[file]
  spec log_bytes = logs[file].bytes()
  spec start = end_before(map.ends, index)

  require all_spell(maps, logs, contents.sources) and tables_agree(maps, [])
  require file < maps.size and 0 <= index < map.ends.size

  claim 0 <= start <= map.ends[index] <= contents.documents[file].size
  claim contents.documents[file][start..map.ends[index]]
    == expand(map.extents[index].cells(log_bytes), contents.documents)

  (before, extent, after) = (map.extents[..index], map.extents[index], map.extents[index + 1..])
  prove map.extents == before + [extent] + after
  model.three_expansions_join(
    cells_of(before, log_bytes),
    extent.cells(log_bytes),
    cells_of(after, log_bytes),
    contents.documents,
  )
  spelling.widths_agree(before, log_bytes, contents.documents)
  spelling.widths_agree([extent], log_bytes, contents.documents)
  block_map.shapes_agree(maps, logs, contents)
  offset_tables.entry_is_right(maps, contents, [], file, index + 1)
}

// A span's bytes are some from the extent where it starts, and then the rest.
proof fn span_splits(span: Span, stop: Int, maps: [BlockMap], logs: [Log], contents: Contents) {
  spec map = maps[span.file]
  spec log_bytes = logs[span.file].bytes()
  spec low = span.start - end_before(map.ends, span.index)
  spec high = stop - end_before(map.ends, span.index)
  spec rest = between(contents, span.file, stop, span.end)

  require all_spell(maps, logs, contents.sources) and tables_agree(maps, [])
  require span.fits(maps) and span.start <= stop <= min(span.end, map.ends[span.index])

  claim match map.extents[span.index] {
    :run(run) => run.is_in(log_bytes)
      and high <= run.size
      and span.bytes(contents) == log_bytes[run.address + low..run.address + high] + rest
    :inclusion(target) => span.bytes(contents) == between(contents, target, low, high) + rest
  }

  extent_appears(maps, logs, contents, span.file, span.index)
  extent_appears(maps, logs, contents, span.file, map.ends.size - 1)
  if map.extents[span.index] is :run(run) {
    model.bytes_expand_to_themselves(run.bytes(log_bytes), contents.documents)
  }
}
