// Arranges boxes in columns, so that wires run between them and never through them.
import graph { Graph }

pub const box_width = 168.0
pub const box_height = 52.0

const column_gap = 62.0
const margin = 30.0
const box_room = 76.0
const wire_room = 22.0

// A wire that runs against the flow is drawn this much lower, to clear one that runs with it.
const return_drop = 14.0

pub data Point { x: F64, y: F64 }

// Each stretch of a wire goes from one point to the next, and is level at both ends.
pub data Layout { width: F64, height: F64, centers: List<Point>, wires: List<List<Point>> }

// A place in a column, for a box or for a wire that passes through.
type Slot { column: Int, room: F64, y: F64 = 0.0, before: List<Int> = [], after: List<Int> = [] }

// Box 0 has to lead to all the others. It goes on the left, or on the right if `is_mirrored`. The
// result has a center for each box and a wire for each edge, in the order that they were given.
pub fn lay_out(box_count: Size, edges: [(Int, Int)], is_mirrored: Bool = false) -> Layout {
  var slots = columns_of(box_count, edges).map(column => Slot { column, room: box_room })
  var chains = List<List<Int>>()
  for (from, to) in edges { chains.push(thread(edit slots, from, to)) }

  column_count = (slots.map(slot => slot.column).max() else 0) + 1
  spread(edit slots, column_count)

  top = slots.map(slot => slot.y - slot.room / 2.0).min() else 0.0
  bottom = slots.map(slot => slot.y + slot.room / 2.0).max() else 0.0
  centers = slots.map(slot => {
    column = if is_mirrored { column_count - 1 - slot.column } else { slot.column }
    Point {
      x: margin + box_width / 2.0 + F64(column) * (box_width + column_gap),
      y: margin + slot.y - top,
    }
  })

  Layout {
    width: F64(column_count) * (box_width + column_gap) - column_gap + 2.0 * margin,
    height: bottom - top + 2.0 * margin,
    centers: centers[..box_count],
    wires: chains.map(chain => {
      is_return = slots[chain[0]].column > slots[chain[chain.size - 1]].column
      wire_through(chain.map(slot => centers[slot]), if is_return { return_drop } else { 0.0 })
    }),
  }
}

// Puts each box to the right of all that lead to it, apart from the edges that close a loop.
fn columns_of(box_count: Size, edges: [(Int, Int)]) -> List<Int> {
  network = Graph.from_edges(box_count, edges) else panic("an edge names a box that isn't there")
  var columns = List.filled(box_count, 0), is_placed = List.filled(box_count, false)
  for box in reverse network.postorder([0]) {
    is_placed[box] = true
    for next in network.successors(box) {
      if not is_placed[next] { columns[next] = max(columns[next], columns[box] + 1) }
    }
  }

  columns
}

// Makes room for an edge in each column that it crosses, and returns its slots from end to end.
fn thread(edit slots: List<Slot>, from: Int, to: Int) -> List<Int> {
  if from == to { return [from] }
  if slots[from].column > slots[to].column { return thread(edit slots, to, from).reversed() }

  var chain: List<Int> = [from]
  for column in slots[from].column + 1..slots[to].column {
    chain.push(slots.size)
    slots.push(Slot { column, room: wire_room })
  }

  chain.push(to)
  for at in 1..chain.size {
    slots[chain[at - 1]].after.push(chain[at])
    slots[chain[at]].before.push(chain[at - 1])
  }

  chain
}

// Sweeps to and fro, moving each slot level with its neighbors, which also untangles the wires.
fn spread(edit slots: List<Slot>, column_count: Int) {
  var columns = List.filled(column_count, List<Int>())
  for index, slot in slots { columns[slot.column].push(index) }
  for _ in 0..4 {
    for edit column in columns { settle(edit slots, edit column, looks_back: true) }
    for at in reverse 0..column_count { settle(edit slots, edit columns[at], looks_back: false) }
  }
}

fn settle(edit slots: List<Slot>, edit column: List<Int>, looks_back: Bool = true) {
  for index in column {
    neighbors = if looks_back { slots[index].before } else { slots[index].after }
    if neighbors.is_empty() { continue }
    level = neighbors.sum(other => slots[other].y) / F64(neighbors.size)
    slots[index].y = level
  }

  column.sort_with((a, b) => slots[a].y < slots[b].y)
  pull_apart(edit slots, column)
}

// Slots that touch each other, and so move as one. `top` is where they'd like to start, on average.
type Stack { count: Int, height: F64, top: F64 }

// Moves a column's slots as little as it can to stop them from overlapping.
fn pull_apart(edit slots: List<Slot>, column: [Int]) {
  var stacks = List<Stack>()
  for index in column {
    var stack = Stack {
      count: 1,
      height: slots[index].room,
      top: slots[index].y - slots[index].room / 2.0,
    }

    while stacks.last() is some(above) and above.top + above.height > stack.top {
      count = above.count + stack.count
      top = (above.top * F64(above.count) + (stack.top - above.height) * F64(stack.count))
        / F64(count)
      stack = Stack { count, height: above.height + stack.height, top }
      stacks.pop()
    }

    stacks.push(stack)
  }

  var first = 0
  for stack in stacks {
    var y = stack.top
    for index in column[first..first + stack.count] {
      slots[index].y = y + slots[index].room / 2.0
      y += slots[index].room
    }

    first += stack.count
  }
}

// Joins the facing sides of each two slots. A wire from a box to itself has just the two ends.
fn wire_through(centers: [Point], drop: F64) -> List<Point> {
  if centers is [only] {
    side = only.x + box_width / 2.0
    return [Point { x: side, y: only.y - return_drop }, Point { x: side, y: only.y + return_drop }]
  }

  reach = if centers[0].x < centers[1].x { box_width / 2.0 } else { -box_width / 2.0 }
  var points = List<Point>()
  for at, center in centers {
    is_end = at == 0 or at == centers.size - 1
    y = if is_end { center.y + drop } else { center.y }
    if at > 0 { points.push(Point { x: center.x - reach, y }) }
    if at < centers.size - 1 { points.push(Point { x: center.x + reach, y }) }
  }

  points
}
