import ./ring { Mapping }
import ./samples { add, drop, through }

test "maps that differ in any one way have different tags" {
  (first, other) = (through("x", :east, 1, 2), drop("y", :east, 3))
  maps: List<List<Mapping>> = [
    [],
    [first],
    [first, other],
    [other, first],
    [through("X", :east, 1, 2)],
    [through("x", :west, 1, 2)],
    [through("x", :east, 3, 2)],
    [through("x", :east, 1, 3)],
    [through("x", :east, 2, 1)],
    [add("x", :east, 1)],
    [drop("x", :east, 1)],
  ]

  var etags = Set<Text>()
  for (ring, name) in [("metro", "a"), ("metro", "oa"), ("metroo", "a")] {
    for map in maps {
      etags.add(of_map(ring, Node { name, mappings: Frozen.of(map) }).etag())
    }
  }

  expect etags.size == 3 * maps.size
}
