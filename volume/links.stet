// Back references: for each file, the files that include it. Those are called its users, and the
// files that it includes are called its targets.

part proofs/links, reordering

import ./block_map { BlockMap }
import ./contents { Cell, Contents, is_layered, times_included }
import ./file_id { FileId }
import ./ranking

pub type Links {
  // How many times each user includes the file.
  pub readonly users: List<Map<FileId, Int>> = [],

  // A file always outranks those that it includes, so a loop can't exist, and including a file of
  // lower rank needs no search.
  pub readonly ranks: List<Int> = [],
}
  claim @ranks.size == @users.size
  claim every file, users in @users {
    every user, times in users {
      times > 0 and user < @ranks.size and @ranks[user] > @ranks[file]
    }
  }

// Each file includes the next, or is about to, and the last is the first again.
pub data Loop { files: List<FileId> }

pub fn Links.new() -> Links { Links {} }

// Links a whole volume, given the targets that each file includes. Adding them one by one could
// take a search for each.
pub fn Links.of(targets: [List<FileId>]) -> Links fails Loop {
  proved require targets.size <= 1 << 32 and ranking.are_in_range(targets)

  claim if succeeds {
    result.users.size == targets.size and every user: FileId {
      every file: FileId {
        result.count(user, file)
          == if user < targets.size { targets[user].count_of(file) } else { 0 }
      }
    }
  }

  claim if fails Loop { files } { ranking.is_loop_in(targets, files) }

  ranks = ranking.rank_all(targets)
  var links = Links { users: List.filled(targets.size, Map()), ranks }
  for at, included in targets {
    invariant every user: FileId {
      every file: FileId {
        links.count(user, file) == if user < at { targets[user].count_of(file) } else { 0 }
      }
    }

    links.add(u32(at), included)
  }

  links
}

// Makes room for the next FileId. It starts low, since raising a file with no users is cheap.
pub fn Links.add_file(edit self) {
  @users.push(Map())
  @ranks.push(-@ranks.size)
}

// Ranks a file above the targets, so that it can include them. If one of them already includes it,
// this fails with the shortest loop through that one.
pub fn Links.rank_above(edit self, file: FileId, targets: [FileId], maps: [BlockMap]) fails Loop {
  proved require file < @ranks.size and every target in targets { target < @ranks.size }
  proved require are_linked(maps, self)

  claim identical(@users, old @users)
  claim if succeeds {
    every target in targets { @ranks[target] < @ranks[file] }
  }

  claim if fails Loop { files } { @is_loop(files, file) and targets.has(files[1]) }

  highest = targets.max_by(target => @ranks[target]) else return
  top_rank = @ranks[highest]

  // The steps that reorder has needed for all the targets so far, and what that total was when the
  // large move below was last tried.
  var total_steps = i128(0), steps_at_last_try = i128(0)
  for at, target in targets {
    invariant 0 <= steps_at_last_try <= total_steps <= at * Int.max_value()

    // Making room for one target never undoes that for an earlier one.
    invariant every done in targets[..at] { @ranks[done] < @ranks[file] }

    // Many small moves can cost more than one large one, past all the targets. So that's tried
    // whenever their cost doubles, with as many steps as they've had.
    if @ranks[target] >= @ranks[file] and total_steps > 2 * steps_at_last_try {
      @try_move(Move(file, :up, top_rank, limit: in_reach(total_steps)), maps)
      steps_at_last_try = total_steps
    }

    if @ranks[target] >= @ranks[file] { total_steps += @reorder(file, target, maps) }
  }
}

// Records that a file includes each of the targets once more.
pub fn Links.add(edit self, file: FileId, targets: [FileId]) {
  proved require every target in targets { @may_include(file, target) }
  proved require every target: FileId { @count(file, target) <= Size.max_items() }

  claim @keeps_others(old self, file)
  claim every target: FileId {
    @count(file, target) == (old self).count(file, target) + targets.count_of(target)
  }

  for at, target in targets {
    invariant every other: FileId {
      @count(file, other) == (old self).count(file, other) + targets[..at].count_of(other)
    }

    @users[target].increment(file)
  }
}

// Records that a file includes each of the targets once less.
pub fn Links.remove(edit self, file: FileId, targets: [FileId]) {
  proved require every target: FileId { targets.count_of(target) <= @count(file, target) }

  claim @keeps_others(old self, file)
  claim every target: FileId {
    @count(file, target) == (old self).count(file, target) - targets.count_of(target)
  }

  for target in targets {
    edit users = @users[target]
    times = users[file]
    if times > 1 { users[file] = times - 1 } else { users.swap_remove(file) }
  }
}

// Records that every inclusion of one file has become an inclusion of another.
pub fn Links.redirect(edit self, from: FileId, to: FileId) {
  proved require @may_include(from, to)
  proved require every user: FileId {
    max(@count(user, from), @count(user, to)) <= Size.max_items()
  }

  claim @ranks == old @ranks
  claim every user: FileId {
    every file: FileId {
      @count(user, file)
        == if file == from {
          0
        } else {
          (old self).count(user, file) + if file == to { (old self).count(user, from) } else { 0 }
        }
    }
  }

  moved = replace(edit @users[from], Map())
  edit users = @users[to]
  for user, times in moved {
    invariant every other: FileId {
      users.get(other)
        == if moved.has(other) and not _rest.has(other) {
          some((old self).count(other, to) + moved[other])
        } else {
          (old @users)[to].get(other)
        }
    }

    prove (old self).count(user, to) + (old self).count(user, from) <= Int.max_value()
    users.get_or_insert(user, 0) += times
  }
}

pub fn Links.users_of(self, file: FileId) -> List<FileId> {
  proved require file < @users.size

  @users[file].keys()
}

// Finds every file that includes this one, however indirectly.
pub fn Links.files_above(self, file: FileId) -> Set<FileId> {
  proved require file < @users.size

  claim @are_above(result, file)
  claim @has_all_users(result, file) and every user in result { @has_all_users(result, user) }

  var found = Set<FileId>(), current = file, searched = 0
  loop {
    decreases (1 << 32) - searched
    invariant 0 <= searched <= found.size and @are_above(found, file)
    invariant current == if searched == 0 { file } else { found.key_at(searched - 1) }
    invariant searched == 0 or @has_all_users(found, file)
    invariant every i in 0..searched - 1 { @has_all_users(found, found.key_at(i)) }

    spec before = found
    users = @users[current]
    for user, _ in users {
      invariant before.size <= found.size and @are_above(found, file)
      invariant every i in 0..before.size { found.key_at(i) == before.key_at(i) }
      invariant every earlier: FileId {
        if before.has(earlier) { found.has(earlier) }
      }

      invariant every done, _ in users { _rest.has(done) or found.has(done) }

      found.add(user)
    }

    // The set keeps its files in the order they were found, so it serves as the queue too.
    if searched == found.size { return found }
    current = found.key_at(searched)
    searched += 1
  }
}

pub spec fn Links.includes(self, user: FileId, file: FileId) -> Bool {
  file < @users.size and @users[file].has(user)
}

pub spec fn Links.may_include(self, user: FileId, file: FileId) -> Bool {
  user < @ranks.size and file < @ranks.size and @ranks[user] > @ranks[file]
}

// How many times a user includes a file.
pub spec fn Links.count(self, user: FileId, file: FileId) -> Int {
  if file < @users.size { @users[file].get(user) else 0 } else { 0 }
}

// Whether there's one back reference for each inclusion in these sources, and no other.
pub spec fn Links.mirror(self, sources: [[Cell]]) -> Bool {
  @users.size == sources.size and every user: FileId {
    every file: FileId {
      if user < sources.size { @count(user, file) == times_included(sources[user], file) }
    }
  }
}

// Whether the back references lead to just the maps that include each file.
pub spec fn are_linked(maps: [BlockMap], links: Links) -> Bool {
  links.users.size == maps.size and maps.size <= 1 << 32 and every user, map in maps {
    every file: FileId {
      map.extents.has(:inclusion(file)) == links.includes(u32(user), file)
    }
  }
}

// The ranks, counted from 0.
pub spec fn Links.heights(self) -> [Int] { @ranks.map(rank => rank - Int.min_value()) }

// Whether all that has changed is what one file includes.
pub spec fn Links.keeps_others(self, before: Links, changed: FileId) -> Bool {
  @ranks == before.ranks and every user: FileId {
    every file: FileId {
      user == changed or @count(user, file) == before.count(user, file)
    }
  }
}

// Whether each of these files includes the next.
pub spec fn Links.is_chain(self, files: [FileId]) -> Bool {
  every i in 1..files.size { @includes(files[i - 1], files[i]) }
}

// Whether a file would close this loop by including the second one in it.
pub spec fn Links.is_loop(self, files: [FileId], file: FileId) -> Bool {
  files.size >= 2 and files[0] == file and files.last() == file and @is_chain(files[1..])
}

// Whether each file that was found includes this one, or another that was found.
spec fn Links.are_above(self, found: Set<FileId>, file: FileId) -> Bool {
  every user in found {
    @includes(user, file) or any next in found { @includes(user, next) }
  }
}

spec fn Links.has_all_users(self, found: Set<FileId>, file: FileId) -> Bool {
  every user: FileId {
    if @includes(user, file) { found.has(user) }
  }
}

// No chain of inclusions comes back to the file where it started, since ranks fall along it.
pub proof fn no_loops(links: Links, files: [FileId]) {
  require files.size >= 2 and links.is_chain(files)
  claim files.first() != files.last()
}
