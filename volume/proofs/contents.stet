// Lemmas about sources, and what they expand to.

part of contents

pub proof fn counts_join(a: [Cell], b: [Cell]) {
  claim own_size(a + b) == own_size(a) + own_size(b)
  claim every file: FileId {
    times_included(a + b, file) == times_included(a, file) + times_included(b, file)
  }
}

pub proof fn three_counts_join(a: [Cell], b: [Cell], c: [Cell]) {
  claim own_size(a + b + c) == own_size(a) + own_size(b) + own_size(c)
  claim every file: FileId {
    times_included(a + b + c, file)
      == times_included(a, file) + times_included(b, file) + times_included(c, file)
  }
}

pub proof fn expansions_join(a: [Cell], b: [Cell], documents: [[u8]]) {
  claim expand(a + b, documents) == expand(a, documents) + expand(b, documents)
}

pub proof fn three_expansions_join(a: [Cell], b: [Cell], c: [Cell], documents: [[u8]]) {
  claim expand(a + b + c, documents)
    == expand(a, documents) + expand(b, documents) + expand(c, documents)
}

pub proof fn bytes_expand_to_themselves(bytes: [u8], documents: [[u8]]) {
  claim expand(byte_cells(bytes), documents) == bytes
}

pub proof fn plain_source_keeps_its_size(source: [Cell], documents: [[u8]]) {
  claim if is_plain(source) { expand(source, documents).size == own_size(source) }
}

// A source's expansion depends only on the files that it includes.
pub proof fn expands_alike(source: [Cell], documents: [[u8]], others: [[u8]]) {
  require every cell in source { cell.expand(documents) == cell.expand(others) }
  claim expand(source, documents) == expand(source, others)
}

// Following inclusions deeper than a file's height adds nothing to it.
proof fn expansion_settles(sources: [[Cell]], heights: [Int], depth: Int) {
  require is_layered(sources, heights), depth >= 0
  decreases depth
  claim every file, height in heights {
    if height < depth {
      expand_all(sources, depth)[file] == expand_all(sources, depth + 1)[file]
    }
  }

  if depth > 0 {
    expansion_settles(sources, heights, depth - 1)
    prove every file, source in sources {
      if heights[file] < depth {
        expand(source, expand_all(sources, depth - 1)) == expand(source, expand_all(sources, depth))
      }
    } by {
      expands_alike(source, expand_all(sources, depth - 1), expand_all(sources, depth))
    }
  }
}

// The sources of the files below some height decide their documents.
pub proof fn same_below(a: Contents, b: Contents, limit: Int) {
  require every file, height in a.heights {
    if height < limit { a.sources[file] == (b.sources.get(file) else []) }
  }

  decreases max(limit, 0)
  claim every file, height in a.heights {
    if height < limit { a.documents[file] == (b.documents.get(file) else []) }
  }

  if limit > 0 {
    same_below(a, b, limit - 1)
    prove every file, source in a.sources {
      if a.heights[file] < limit { expand(source, a.documents) == expand(source, b.documents) }
    } by {
      expands_alike(source, a.documents, b.documents)
    }
  }
}

pub proof fn leads_one_further(contents: Contents, from: FileId, user: FileId, to: FileId) {
  require from < contents.sources.size and user < contents.sources.size
  require contents.sources[user].has(:inclusion(to))
  decreases contents.heights[from]
  claim if contents.leads_to(from, user) { contents.leads_to(from, to) }

  prove every cell in contents.sources[from] {
    if cell is :inclusion(next) and contents.leads_to(next, user) { contents.leads_to(next, to) }
  } by {
    if cell is :inclusion(next) { leads_one_further(contents, next, user, to) }
  }
}

pub proof fn cells_expand_alike(a: [Cell], documents: [[u8]], b: [Cell], others: [[u8]]) {
  require a.size == b.size and every i, cell in a { cell.expand(documents) == b[i].expand(others) }
  decreases a.size
  claim expand(a, documents) == expand(b, others)

  if a.size > 0 {
    cells_expand_alike(a[..a.size - 1], documents, b[..a.size - 1], others)
  }
}

proof fn redirecting_keeps_counts(source: [Cell], from: FileId, to: FileId) {
  require from != to
  claim own_size(redirected(source, from, to)) == own_size(source)
  claim every file: FileId {
    times_included(redirected(source, from, to), file)
      == if file == from {
        0
      } else {
        times_included(source, file) + if file == to { times_included(source, from) } else { 0 }
      }
  }

  if source.size > 0 {
    redirecting_keeps_counts(source[..source.size - 1], from, to)
  }
}

pub proof fn redirecting_keeps_all_counts(sources: [[Cell]], from: FileId, to: FileId) {
  require from != to
  claim all_redirected(sources, from, to).sum(source => own_size(source))
    == sources.sum(source => own_size(source))
  claim every source in sources {
    every file: FileId {
      times_included(redirected(source, from, to), file)
        == if file == from {
          0
        } else {
          times_included(source, file) + if file == to { times_included(source, from) } else { 0 }
        }
    }
  }

  if sources.last() is some(last) {
    redirecting_keeps_all_counts(sources[..sources.size - 1], from, to)
    redirecting_keeps_counts(last, from, to)
  }
}

// Nothing under a file includes it, so redirecting its inclusions can't reach its own document.
pub proof fn redirected_file_stays(before: Contents, after: Contents, from: FileId, to: FileId) {
  require from < before.sources.size and after.sources == all_redirected(before.sources, from, to)
  claim after.documents[from] == before.documents[from]

  same_below(before, after, before.heights[from] + 1)
}
