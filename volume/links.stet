// Back references: for each file, the files that include it. Those are called its users.

import ./block_map { FileId }

pub type Links {
  // How many times each user includes the file.
  users: List<Map<FileId, Int>> = [],
}

pub fn Links.new() -> Links { Links {} }

// Makes room for the next FileId.
pub fn Links.add_file(edit self) { @users.push(Map()) }

// Records that a file includes each of the targets once more.
pub fn Links.add(edit self, file: FileId, targets: [FileId]) {
  for target in targets { @users[target].increment(file) }
}

// Records that a file includes each of the targets once less.
pub fn Links.remove(edit self, file: FileId, targets: [FileId]) {
  for target in targets {
    edit users = @users[target]
    if users[file] == 1 { users.swap_remove(file) } else { users[file] -= 1 }
  }
}

pub fn Links.users_of(self, file: FileId) -> List<FileId> { @users[file].keys() }

// Finds every file that includes this one, however indirectly, and maps it to the next file on its
// shortest route here.
pub fn Links.routes_to(self, file: FileId) -> Map<FileId, FileId> {
  var routes = Map<FileId, FileId>(), current = file, searched = 0
  loop {
    for user, _ in @users[current] {
      if not routes.has(user) { routes[user] = current }
    }

    // The map keeps its keys in the order they were found, so it serves as the queue too.
    if searched == routes.size { return routes }
    current = routes.key_at(searched)
    searched += 1
  }
}
