// Back references: for each file, the files that include it. Those are called its users.

import ./block_map { FileId }

pub type Links {
  // How many times each user includes the file.
  users: List<Map<FileId, Int>> = [],
}

// Each file includes the next, or is about to, and the last is the first again.
pub data Loop { files: List<FileId> }

pub fn Links.new() -> Links { Links {} }

// Makes room for the next FileId.
pub fn Links.add_file(edit self) { @users.push(Map()) }

// Fails with the shortest loop through the first target that the file can't include.
pub fn Links.check_loops(self, file: FileId, targets: [FileId]) fails Loop {
  if targets.is_empty() { return }
  routes = @routes_to(file)
  for target in targets {
    if target == file or routes.has(target) { fail loop_through(file, target, routes) }
  }
}

fn loop_through(file: FileId, target: FileId, routes: Map<FileId, FileId>) -> Loop {
  var files: List<FileId> = [file, target], current = target
  while current != file {
    current = routes[current]
    files.push(current)
  }

  Loop { files }
}

// Records that a file includes each of the targets once more.
pub fn Links.add(edit self, file: FileId, targets: [FileId]) {
  for target in targets { @users[target].increment(file) }
}

// Records that a file includes each of the targets once less.
pub fn Links.remove(edit self, file: FileId, targets: [FileId]) {
  for target in targets {
    edit users = @users[target]
    if users[file] == 1 { users.swap_remove(file) } else { users[file] -= 1 }
  }
}

pub fn Links.users_of(self, file: FileId) -> List<FileId> { @users[file].keys() }

// Visits a file's users, and goes on to the users of those for which visit returns true.
pub fn Links.climb(self, file: FileId, visit: fn(FileId) -> Bool) {
  var current = file, waiting = List<FileId>()
  loop {
    for user, _ in @users[current] {
      if visit(user) { waiting.push(user) }
    }

    current = waiting.pop() else return
  }
}

// Finds every file that includes this one, however indirectly, and maps it to the next file on its
// shortest route here.
pub fn Links.routes_to(self, file: FileId) -> Map<FileId, FileId> {
  var routes = Map<FileId, FileId>(), current = file, searched = 0
  loop {
    for user, _ in @users[current] {
      if not routes.has(user) { routes[user] = current }
    }

    // The map keeps its keys in the order they were found, so it serves as the queue too.
    if searched == routes.size { return routes }
    current = routes.key_at(searched)
    searched += 1
  }
}
