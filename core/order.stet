// Sorts the nodes of a tree so that a single loop can pass down it, or up it in reverse.

// Each of these nodes is supplied by the next, and the last by the first.
pub data Loop { rows: List<Size> }

type Progress = waiting | on_path | placed

// Takes the row of each row's parent, and returns all the rows, each one after its parent.
pub fn parents_first(parents: [Size?]) -> List<Size> fails Loop {
  proved require every parent in parents { parent is not some(row) or row < parents.size }
  claim never panics
  claim if succeeds {
    result.size == parents.size
      and is_sorted(parents, result)
      and every row in 0..parents.size { result.has(row) }
  }

  claim if fails Loop(ring) {
    is_climb(parents, ring.rows)
      and ring.rows.size > 0
      and parents[ring.rows[ring.rows.size - 1]] == ring.rows[0]
  }

  var order = List<Size>(), path = List<Size>()
  var progress = List.filled(parents.size, Progress.waiting)
  for start in 0..parents.size {
    invariant path.is_empty() and is_sorted(parents, order)
    invariant every row, state in progress {
      state != :on_path and (state == :placed) == order.has(row)
    }

    invariant every row in 0..start { progress[row] == :placed }
    invariant order.size == progress.count(state => state == :placed)

    // Climb to a source or to a row that's already placed, and then place the way back down.
    var next: Size? = start
    while next is some(row) and progress[row] != :placed {
      decreases progress.count(state => state == :waiting)
      invariant is_climb(parents, path)
      invariant next == if path.last() is some(last) { parents[last] } else { start }
      invariant path.is_empty() or path[0] == start
      invariant every each, state in progress {
        (state == :on_path) == path.has(each) and (state == :placed) == order.has(each)
      }

      if progress[row] == :on_path {
        first = path.find(row) else panic("a row that's marked is on the path")
        fail Loop { rows: path[first..] }
      }

      progress[row] = :on_path
      path.push(row)
      next = parents[row]
    }

    for at, row in reverse path {
      invariant is_sorted(parents, order)
      invariant every each, state in progress {
        (state == :on_path) == path[..at].has(each) and (state == :placed) == order.has(each)
      }

      invariant every each in 0..start { progress[each] == :placed }
      invariant order.size == progress.count(state => state == :placed)

      progress[row] = :placed
      order.push(row)
    }

    path.clear()
  }

  order
}

// Whether `rows` are different rows, each of which comes after its parent.
pub spec fn is_sorted(parents: [Size?], rows: [Size]) -> Bool {
  are_different(parents, rows) and every at, row in rows {
    parents[row] is not some(parent) or any earlier in 0..at { rows[earlier] == parent }
  }
}

// Whether `rows` are different rows, each of which is supplied by the next.
pub spec fn is_climb(parents: [Size?], rows: [Size]) -> Bool {
  are_different(parents, rows) and every at in 1..rows.size { parents[rows[at - 1]] == rows[at] }
}

spec fn are_different(parents: [Size?], rows: [Size]) -> Bool {
  every at, row in rows {
    row < parents.size and every earlier in 0..at { rows[earlier] != row }
  }
}
