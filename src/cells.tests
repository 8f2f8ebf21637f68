import random

const count = 1000

type Cell = Int where 0 <= it < count

fn members(cells: Cells) -> List<Int> {
  List.filled_by(count, cell => cell).filter(cell => cells.has(cell))
}

test "a run has just the cells from its first up to its end" (first: Cell, last: Cell) {
  var cells = Cells.new(count)
  cells.add_run(first, last + 1)
  expect members(cells) == List.filled_by(max(last + 1 - first, 0), i => first + i)
  expect cells.extremes() == if first <= last { (first, last) } else { none }
}

test "a flood spreads to the cells that single strides lead to" (seed: u64) {
  stride = each(1, 2, 13, 63, 64, 65, 128, 150)
  var rng = random.new(seed), blocked = Cells.new(count)
  blocked.add_run(0, stride)
  blocked.add_run(count - 2 * stride, count)
  for _ in 0..rng.below(200) {
    cell = rng.below(count)
    blocked.add_run(cell, cell + 1)
  }

  var flood = Flood.new(count), expected = Set<Int>()
  for _ in 0..3 {
    start = stride + rng.below(count - 2 * stride)
    flood.add(start)
    flood.spread(stride, blocked)
    flood.settle()

    var cell = start
    while not blocked.has(cell - stride) { cell -= stride }
    expected.add(cell)
    while not blocked.has(cell) {
      cell += stride
      expected.add(cell)
    }

    expect members(flood.cells) == expected.keys().sorted()
  }
}
