// Mends the ranks for an inclusion that goes against them, or else finds the loop that it would
// close.

part of links

// Up leads from a file to its users, and down to the files that it includes.
type Direction = up | down

// Turns a rank into a position, which grows with each step in this direction, or turns it back. So
// one search serves both directions. Plain negation would overflow on the lowest Int, while
// -1 - rank reverses the whole range.
fn Direction.orient(self, rank: Int) -> Int {
  if self == :up { rank } else { -1 - rank }
}

// An attempt to get a file past another's position, the obstacle, in at most limit steps. A step
// looks at one file, user or extent, so the move takes along at most limit files.
//
// Between the obstacle and the horizon are three bands, each as wide as the limit: a gap, then room
// for the files that were behind the obstacle, and then room for those that were past it already.
// Files at the horizon or beyond it aren't in the way.
data Move { file: FileId, direction: Direction, obstacle: Int, limit: Int, horizon: Int }
  where limit > 0 and horizon == obstacle + 3 * limit

fn Move.new(file: FileId, direction: Direction, past_rank: Int, limit: Int) -> Move {
  proved require limit > 0

  obstacle = direction.orient(past_rank)
  Move { file, direction, obstacle, limit, horizon: in_reach(obstacle + 3 * i128(limit)) }
}

// Narrows a position or a count of steps. Both grow only with the work that has been done.
fn in_reach(number: i128) -> Int {
  Int.of(number) else panic("moving this far would take decades")
}

// The files that a move would take along, nearest first, starting with its own. Each of the others
// leads back to the one before it on a shortest route from there.
data Search { routes: Map<FileId, FileId>, is_complete: Bool }

// A move that's stopped changes nothing, and gives the routes that it found.
type Attempt = moved | stopped(Map<FileId, FileId>)

// Either the file can go up with its users, or the target can go down with what it includes. This
// looks both ways, twice as far each time, so that the work follows the smaller side. If the two
// searches meet, there's a loop. It returns the limit that it needed, as a measure of its work.
fn Links.reorder(edit self, file: FileId, target: FileId, maps: [BlockMap]) -> Int fails Loop {
  proved require file < @ranks.size and target < @ranks.size and are_linked(maps, self)
  proved require @ranks[target] >= @ranks[file]

  claim identical(@users, old @users)
  claim if succeeds { @ranks[target] < @ranks[file] and result > 0 }
  claim stays_above(old @ranks, @ranks, file)
  claim if fails Loop { files } { @is_loop(files, file) and files[1] == target }

  var limit = 4
  loop {
    decreases Int.max_value() - limit

    raising = Move(file, :up, @ranks[target], limit)
    :stopped(above) = @try_move(raising, maps, must_stay: target) else return limit
    lowering = Move(target, :down, @ranks[file], limit)
    :stopped(below) = @try_move(lowering, maps, must_stay: file) else return limit

    // Both searches stop between levels, so the nearest file that they share is on a shortest loop.
    for middle, _ in above {
      if not below.has(middle) { continue }
      upper = @route_back(lowering, below, middle)
      lower = @route_back(raising, above, middle)
      fail Loop { files: [file] + upper.reversed() + lower[1..] }
    }

    limit *= 2
  }
}

// Carries out a move, unless it would go over its limit, or take along a file that must stay.
fn Links.try_move(
  edit self,
  move: Move,
  maps: [BlockMap],
  must_stay: FileId? = none,
) -> ignorable Attempt {
  proved require move.file < @ranks.size and are_linked(maps, self)
  proved require if must_stay is some(other) { other < @ranks.size }

  claim identical(@users, old @users)
  claim if move.direction == :up { stays_above(old @ranks, @ranks, move.file) }
  claim if must_stay is some(other) {
    @ranks[other] == (old @ranks)[other]
      and if move.direction == :down { stays_above(old @ranks, @ranks, other) }
  }

  claim match result {
    :moved => @position(move.file, move) > move.obstacle
    :stopped(routes) => identical(self, old self) and @are_routes_of(routes, move)
  }

  Search { routes, is_complete } = @search(move, maps)
  if not is_complete or (must_stay is some(other) and routes.has(other)) { return :stopped(routes) }
  @carry_out(move, routes)
  :moved
}

// Goes out a whole level at a time, and stops short of one that would take it over the limit.
fn Links.search(self, move: Move, maps: [BlockMap]) -> Search {
  proved require move.file < @ranks.size and are_linked(maps, self)

  claim @are_routes_of(result.routes, move)
  claim if result.is_complete { @can_carry_out(move, result.routes) }

  var routes = Map<FileId, FileId>(), searched = 0, level_end = 0, steps = 0
  routes[move.file] = move.file
  while searched < routes.size {
    decreases move.limit - searched
    invariant 0 <= searched <= level_end <= routes.size and level_end <= steps <= move.limit
    invariant @are_routes_of(routes, move)
    invariant every i in 0..searched { @has_all_next(routes, routes.key_at(i), move) }

    if searched == level_end {
      for at in level_end..routes.size {
        invariant at <= steps <= move.limit

        steps += @steps_from(routes.key_at(at), move.direction, maps)
        if steps > move.limit { return Search { routes, is_complete: false } }
      }

      level_end = routes.size
    }

    @add_next(edit routes, routes.key_at(searched), move, maps)
    searched += 1
  }

  Search { routes, is_complete: true }
}

fn Links.steps_from(self, file: FileId, direction: Direction, maps: [BlockMap]) -> Int {
  proved require file < @users.size and file < maps.size

  match direction {
    :up => 1 + @users[file].size
    :down => 1 + maps[file].extents.size
  }
}

// Adds the files that are one step on from this one, and in the move's way.
fn Links.add_next(
  self,
  edit routes: Map<FileId, FileId>,
  file: FileId,
  move: Move,
  maps: [BlockMap],
) {
  spec before = old routes

  proved require are_linked(maps, self) and @are_routes_of(routes, move) and routes.has(file)

  claim @are_routes_of(routes, move) and starts_with(routes, before)
  claim @has_all_next(routes, file, move)

  users = @users[file]
  match move.direction {
    :up => for user, _ in users {
      invariant @are_routes_of(routes, move) and starts_with(routes, before)
      invariant every done, _ in users {
        _rest.has(done) or routes.has(done) or not @is_in_way(done, move)
      }

      if @is_in_way(user, move) and not routes.has(user) { routes[user] = file }
    }
    :down => for at, extent in maps[file].extents {
      invariant @are_routes_of(routes, move) and starts_with(routes, before)
      invariant every done in maps[file].extents[..at] {
        if done is :inclusion(target) and @is_in_way(target, move) { routes.has(target) }
      }

      :inclusion(target) = extent else continue
      if @is_in_way(target, move) and not routes.has(target) { routes[target] = file }
    }
  }
}

fn Links.is_in_way(self, file: FileId, move: Move) -> Bool {
  proved require file < @ranks.size

  move.direction.orient(@ranks[file]) < move.horizon
}

// Puts the files in their bands, in the order that they had. Because of the gap, the more a move
// costs, the longer its files stay out of the way.
fn Links.carry_out(edit self, move: Move, routes: Map<FileId, FileId>) {
  spec was = old self

  proved require @are_routes_of(routes, move) and @can_carry_out(move, routes)
  proved require @ranks.size <= 1 << 32

  claim identical(@users, old @users) and @position(move.file, move) > move.obstacle
  claim have_advanced(was.ranks, @ranks, routes, move.direction)

  direction = move.direction
  var files = routes.keys()
  files.sort_by_int(file => direction.orient(@ranks[file]))
  prove every file: FileId { files.has(file) == routes.has(file) }
  behind = files.partition_point(file => direction.orient(@ranks[file]) <= move.obstacle)
  for at, file in reverse files {
    invariant have_advanced(was.ranks, @ranks, routes, direction)
    invariant every i in at..files.size {
      direction.orient(@ranks[files[i]])
        >= if at < behind {
          move.obstacle + move.limit + at
        } else {
          move.horizon - files.size + at
        }
    }

    place = if at < behind {
      move.obstacle + move.limit + at
    } else {
      move.horizon - files.size + at
    }

    if direction.orient(@ranks[file]) < place { @ranks[file] = direction.orient(place) }
  }
}

// Lists the files from one that a search found back to the move's own.
fn Links.route_back(self, move: Move, routes: Map<FileId, FileId>, from: FileId) -> List<FileId> {
  proved require @are_routes_of(routes, move) and routes.has(from)

  claim result.first() == from and result.last() == move.file
  claim every i in 1..result.size { @is_step(result[i], result[i - 1], move.direction) }

  var files: List<FileId> = [from], current = from
  while current != move.file {
    decreases @position(current, move) - Int.min_value()
    invariant routes.has(current) and files.first() == from and files.last() == current

    current = routes[current]
    files.push(current)
  }

  files
}

// Whether a file still outranks all those that it did.
spec fn stays_above(before: [Int], ranks: [Int], file: FileId) -> Bool {
  file < ranks.size and ranks.size == before.size and every other, rank in before {
    if rank < before[file] { ranks[other] < ranks[file] }
  }
}

spec fn Links.position(self, file: FileId, move: Move) -> Int {
  move.direction.orient(@ranks.get(file) else 0)
}

spec fn Links.is_step(self, from: FileId, to: FileId, direction: Direction) -> Bool {
  if direction == :up { @includes(to, from) } else { @includes(from, to) }
}

spec fn Links.are_routes_of(self, routes: Map<FileId, FileId>, move: Move) -> Bool {
  routes.has(move.file) and every file, previous in routes {
    file < @ranks.size
      and @position(file, move) >= @position(move.file, move)
      and (file == move.file or (routes.has(previous) and @is_step(previous, file, move.direction)))
  }
}

spec fn Links.has_all_next(self, routes: Map<FileId, FileId>, file: FileId, move: Move) -> Bool {
  every next: FileId {
    if @is_step(file, next, move.direction) {
      routes.has(next) or @position(next, move) >= move.horizon
    }
  }
}

spec fn Links.can_carry_out(self, move: Move, routes: Map<FileId, FileId>) -> Bool {
  routes.size <= move.limit and every file, _ in routes { @has_all_next(routes, file, move) }
}

// Whether the routes have all the earlier ones' files, in the same places.
spec fn starts_with(routes: Map<FileId, FileId>, earlier: Map<FileId, FileId>) -> Bool {
  earlier.size <= routes.size
    and (every i in 0..earlier.size { routes.key_at(i) == earlier.key_at(i) })
    and every file: FileId {
      if earlier.has(file) { routes.has(file) }
    }
}

// Whether only these files' ranks have changed, and only in this direction.
spec fn have_advanced(
  before: [Int],
  ranks: [Int],
  files: Map<FileId, FileId>,
  direction: Direction,
) -> Bool {
  ranks.size == before.size <= 1 << 32 and every file, rank in ranks {
    rank == before[file] or (files.has(u32(file)) and (rank > before[file]) == (direction == :up))
  }
}
