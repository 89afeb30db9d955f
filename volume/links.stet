// Back references: for each file, the files that include it. Those are called its users.

import ./block_map { FileId }

pub type Links {
  // How many times each user includes the file.
  users: List<Map<FileId, Int>> = [],

  // A file always outranks those that it includes, so a loop can't exist, and including a file of
  // lower rank needs no search.
  ranks: List<Int> = [],
  top_rank: Int = 0,
}

// Each file includes the next, or is about to, and the last is the first again.
pub data Loop { files: List<FileId> }

pub fn Links.new() -> Links { Links {} }

// Makes room for the next FileId. It starts at the bottom, since raising a file with no users is
// cheap.
pub fn Links.add_file(edit self) {
  @users.push(Map())
  @ranks.push(-@ranks.size)
}

// Ranks a file above the targets, so that it can include them. If one of them already includes it,
// this fails with the shortest loop through that one.
pub fn Links.rank_above(edit self, file: FileId, targets: [FileId]) fails Loop {
  if @outranks(file, targets) { return }
  routes = @routes_to(file)
  for target in targets {
    if target == file or routes.has(target) { fail loop_through(file, target, routes) }
  }

  var raised = routes.keys()
  raised.push(file)
  raised.sort_by_int(each => @ranks[each])
  @raise(raised)
}

fn Links.outranks(self, file: FileId, targets: [FileId]) -> Bool {
  targets.all(target => @ranks[target] < @ranks[file])
}

// Moves files to the top. They have to be in order of rank, and come with all of their users.
fn Links.raise(edit self, files: [FileId]) {
  for file in files {
    @top_rank += 1
    @ranks[file] = @top_rank
  }
}

fn loop_through(file: FileId, target: FileId, routes: Map<FileId, FileId>) -> Loop {
  var files: List<FileId> = [file, target], current = target
  while current != file {
    current = routes[current]
    files.push(current)
  }

  Loop { files }
}

// Records that a file includes each of the targets once more.
pub fn Links.add(edit self, file: FileId, targets: [FileId]) {
  require @outranks(file, targets)

  for target in targets { @users[target].increment(file) }
}

// Records that a file includes each of the targets once less.
pub fn Links.remove(edit self, file: FileId, targets: [FileId]) {
  for target in targets {
    edit users = @users[target]
    if users[file] == 1 { users.swap_remove(file) } else { users[file] -= 1 }
  }
}

pub fn Links.users_of(self, file: FileId) -> List<FileId> { @users[file].keys() }

// Visits a file's users, and goes on to the users of those for which visit returns true.
pub fn Links.climb(self, file: FileId, visit: fn(FileId) -> Bool) {
  var current = file, waiting = List<FileId>()
  loop {
    for user, _ in @users[current] {
      if visit(user) { waiting.push(user) }
    }

    current = waiting.pop() else return
  }
}

// Finds every file that includes this one, however indirectly, and maps it to the next file on its
// shortest route here.
pub fn Links.routes_to(self, file: FileId) -> Map<FileId, FileId> {
  var routes = Map<FileId, FileId>(), current = file, searched = 0
  loop {
    for user, _ in @users[current] {
      if not routes.has(user) { routes[user] = current }
    }

    // The map keeps its keys in the order they were found, so it serves as the queue too.
    if searched == routes.size { return routes }
    current = routes.key_at(searched)
    searched += 1
  }
}
