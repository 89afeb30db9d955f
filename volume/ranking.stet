// Ranks a whole volume's files at once, in one pass over their inclusions. Nothing here recurses,
// since inclusions can be nested to any depth.

import ./file_id { FileId }
import ./links { Loop }

// A file that's on the path has this position in it.
type Mark = unseen | on_path(Size) | ranked

// A file on the path, and how many of its targets have been ranked.
data Visit { file: FileId, done: Size = 0 }

// Given the targets that each file includes, returns ranks that put it above all of them.
pub fn rank_all(targets: [List<FileId>]) -> List<Int> fails Loop {
  proved require targets.size <= 1 << 32 and are_in_range(targets)

  claim if succeeds {
    result.size == targets.size and every file, included in targets {
      every target in included { result[target] < result[file] }
    }
  }

  claim if fails Loop { files } { is_loop_in(targets, files) }

  var marks = List.filled(targets.size, Mark.unseen), ranks = List.filled(targets.size, 0)
  var path = List<Visit>(), next_rank = 0
  for start in 0..targets.size {
    invariant path.size == 0 and agree(marks, path, targets)
    invariant are_ranked(marks, ranks, next_rank, targets)
    invariant every file in 0..start { marks[file] == :ranked }

    if marks[start] != :unseen { continue }

    marks[start] = :on_path(0)
    path.push(Visit { file: u32(start) })
    while path.last() is some(Visit { file, done }) {
      spec left = if path.last() is some(top) {
        (targets.get(top.file) else []).size - top.done
      } else {
        0
      }

      decreases (marks.count(mark => mark == :unseen), path.size, left)
      invariant agree(marks, path, targets)
      invariant are_ranked(marks, ranks, next_rank, targets)
      invariant marks[start] != :unseen and every earlier in 0..start { marks[earlier] == :ranked }

      if done == targets[file].size {
        marks[file] = :ranked
        ranks[file] = next_rank
        next_rank += 1
        _ = path.pop()
        continue
      }

      target = targets[file][done]
      match marks[target] {
        :ranked => path[path.size - 1].done += 1
        :on_path(first) => fail Loop { files: path[first..].map(visit => visit.file) + [target] }
        :unseen => {
          marks[target] = :on_path(path.size)
          path.push(Visit { file: target })
        }
      }
    }
  }

  ranks
}

pub spec fn are_in_range(targets: [[FileId]]) -> Bool {
  every included in targets {
    every target in included { target < targets.size }
  }
}

pub spec fn is_loop_in(targets: [[FileId]], files: [FileId]) -> Bool {
  files.size >= 2
    and files[0] == files[files.size - 1]
    and (every file in files { file < targets.size })
    and every i in 1..files.size { targets[files[i - 1]].has(files[i]) }
}

// Whether the marks show just where each file is on the path, and each of those includes the next.
spec fn agree(marks: [Mark], path: [Visit], targets: [[FileId]]) -> Bool {
  marks.size == targets.size
    and are_in_range(targets)
    and (every file, mark in marks {
      if mark is :on_path(at) { at < path.size and path[at].file == file }
    })
    and (every at, visit in path {
      visit.file < marks.size
        and marks[visit.file] is :on_path(place)
        and place == at
        and visit.done <= targets[visit.file].size
        and every i in 0..visit.done { marks[targets[visit.file][i]] == :ranked }
    })
    and every at in 1..path.size { targets[path[at - 1].file].has(path[at].file) }
}

// Whether each file that has a rank is above all that it includes.
spec fn are_ranked(marks: [Mark], ranks: [Int], next_rank: Int, targets: [[FileId]]) -> Bool {
  marks.size == targets.size
    and ranks.size == targets.size
    and are_in_range(targets)
    and next_rank == marks.count(mark => mark == :ranked)
    and every file, mark in marks {
      if mark == :ranked {
        ranks[file] < next_rank and every target in targets[file] {
          marks[target] == :ranked and ranks[target] < ranks[file]
        }
      }
    }
}
