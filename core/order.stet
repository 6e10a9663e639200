// Sorts the nodes of a tree so that a single loop can pass down it, or up it in reverse.

// Each of these nodes is supplied by the next, and the last by the first.
pub data Loop { rows: List<Size> }

type Progress = waiting | on_path | placed

// Takes the row of each row's parent, and returns all the rows, each one after its parent.
pub fn parents_first(parents: [Size?]) -> List<Size> fails Loop {
  var order = List<Size>(), path = List<Size>()
  var progress = List.filled(parents.size, Progress.waiting)
  for start in 0..parents.size {
    // Climb to a source or to a row that's already placed, and then place the way back down.
    var next: Size? = start
    while next is some(row) and progress[row] != :placed {
      decreases progress.count(state => state == :waiting)

      if progress[row] == :on_path {
        first = path.find(row) else panic("a row that's marked is on the path")
        fail Loop { rows: path[first..] }
      }

      progress[row] = :on_path
      path.push(row)
      next = parents[row]
    }

    for row in reverse path {
      progress[row] = :placed
      order.push(row)
    }

    path.clear()
  }

  order
}
