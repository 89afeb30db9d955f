// Lemmas that carry facts about back references over to the sources that they mirror.

part of links

pub proof fn mirrored_sources_are_layered(links: Links, sources: [[Cell]]) {
  require links.mirror(sources), sources.size <= 1 << 32
  claim is_layered(sources, links.heights())

  prove every user, source in sources {
    every cell in source {
      if cell is :inclusion(file) {
        times_included(source, file) > 0 and links.count(u32(user), file) > 0
      }
    }
  }
}

pub proof fn mirrored_inclusions(links: Links, sources: [[Cell]], user: FileId) {
  require links.mirror(sources)
  claim every file: FileId {
    links.includes(user, file) == (user < sources.size and sources[user].has(:inclusion(file)))
  }
}

pub proof fn only_higher_ranks_lead_to(links: Links, contents: Contents, from: FileId, to: FileId) {
  require links.mirror(contents.sources)
    and from < contents.sources.size
    and to < contents.sources.size
  decreases contents.heights[from]
  claim if from != to and contents.leads_to(from, to) {
    links.ranks[from] > links.ranks[to] and not links.users[to].is_empty()
  }

  prove every cell in contents.sources[from] {
    if cell is :inclusion(next) and contents.leads_to(next, to) {
      links.ranks[from] > links.ranks[to] and not links.users[to].is_empty()
    }
  } by {
    if cell is :inclusion(next) { only_higher_ranks_lead_to(links, contents, next, to) }
  }
}

pub proof fn chain_leads_to_its_end(links: Links, contents: Contents, files: [FileId]) {
  require links.mirror(contents.sources)
    and links.is_chain(files)
    and files.size > 0
    and files[0] < contents.sources.size
  decreases files.size
  claim contents.leads_to(files[0], files[files.size - 1])

  if files.size > 1 {
    mirrored_inclusions(links, contents.sources, files[0])
    chain_leads_to_its_end(links, contents, files[1..])
  }
}

pub proof fn files_above_are_right(
  links: Links,
  contents: Contents,
  found: Set<FileId>,
  from: FileId,
  to: FileId,
) {
  require links.mirror(contents.sources) and to < contents.sources.size
  require links.are_above(found, to) and links.has_all_users(found, to)
  require every user in found { links.has_all_users(found, user) }
  decreases contents.heights.get(from) else 0
  claim found.has(from)
    == (from < contents.sources.size and from != to and contents.leads_to(from, to))

  mirrored_inclusions(links, contents.sources, from)
  if from < contents.sources.size {
    prove every cell in contents.sources[from] {
      if cell is :inclusion(next) {
        links.includes(from, next)
          and (next == to or found.has(next)) == contents.leads_to(next, to)
          and (from != to or not contents.leads_to(next, to))
      }
    } by {
      if cell is :inclusion(next) {
        files_above_are_right(links, contents, found, next, to)
        only_higher_ranks_lead_to(links, contents, next, to)
      }
    }
  }
}
