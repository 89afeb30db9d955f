// Ranks a whole volume's files at once, in one pass over their inclusions. Nothing here recurses,
// since inclusions can be nested to any depth.

import ./block_map { FileId }
import ./links { Loop }

// A file that's on the path has this position in it.
type Mark = unseen | on_path(Size) | ranked

// A file on the path, and how many of its targets have been ranked.
data Visit { file: FileId, done: Size = 0 }

// Given the targets that each file includes, returns ranks that put it above all of them.
pub fn rank_all(targets: [List<FileId>]) -> List<Int> fails Loop {
  var marks = List.filled(targets.size, Mark.unseen), ranks = List.filled(targets.size, 0)
  var path = List<Visit>(), next_rank = 0
  for start in 0..targets.size {
    if marks[start] != :unseen { continue }

    marks[start] = :on_path(0)
    path.push(Visit { file: u32(start) })
    while path.last() is some(Visit { file, done }) {
      if done == targets[file].size {
        marks[file] = :ranked
        ranks[file] = next_rank
        next_rank += 1
        _ = path.pop()
        continue
      }

      target = targets[file][done]
      match marks[target] {
        :ranked => path[path.size - 1].done += 1
        :on_path(first) => fail Loop { files: path[first..].map(visit => visit.file) + [target] }
        :unseen => {
          marks[target] = :on_path(path.size)
          path.push(Visit { file: target })
        }
      }
    }
  }

  ranks
}
