import ./model
import ./samples { Few, Run, add, drop, lay, ring_of, through }

test "a slot isn't free where it's sent or expected, and is free on other spans and the other way" {
  ring = ring_of([
    [add("x", :east, 1), drop("y", :west, 2)],
    [through("x", :east, 1, 9), drop("spare", :east, 5)],
    [drop("x", :east, 9)],
  ])

  expect on_span(ring, 0, :east).list() == [2, 3, 4, 6, 7, 8, 9]
  expect on_span(ring, 1, :east).list() == [1, 2, 3, 4, 5, 6, 7, 8]
  expect on_span(ring, 1, :west).list() == [1, 3, 4, 5, 6, 7, 8, 9]
  for (at, direction) in [(2, Direction.east), (0, :west), (2, :west)] {
    expect on_span(ring, at, direction).count() == 9
  }
}

test "agrees with the model on which slots are free" (extra: Few, runs: List<Run>) {
  maps = lay(2 + extra, runs)
  for at in 0..maps.size {
    for direction in Direction.all {
      expect on_span(ring_of(maps), at, direction).list().map(slot => Int(slot))
        == model.free_slots(maps, 9, at, direction)
    }
  }
}

// The slots that are chosen for a way whose spans have these free.
fn chosen(spans: [List<Int>]) -> List<Int> {
  free = spans.map(slots => BitSet.of(slots.map(slot => Size(slot))))
  choose(free, List.filled_by(spans.size, at => at)).map(slot => Int(slot))
}

test "a circuit keeps to the slot that lasts longest, and to the lowest on a tie" {
  expect chosen([[1, 2, 3], [2, 3], [1, 3]]) == [3, 3, 3]
  expect chosen([[1, 2, 3], [2, 3], [1]]) == [2, 2, 1]
  expect chosen([[5], [1, 2], [2, 5], [1, 5]]) == [5, 2, 2, 1]
  expect chosen([[1, 64, 65_535], [63, 65_535], [1, 64]]) == [65_535, 65_535, 1]
}

test "agrees with the model on every way of four spans and three slots" {
  sets: List<List<Int>> = [[1], [2], [3], [1, 2], [1, 3], [2, 3], [1, 2, 3]]
  spans = List.filled_by(4, _ => copy sets[each(0..7)])
  expect chosen(spans) == model.choose_slots(spans)
}
