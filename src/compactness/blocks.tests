import ./runs { list_numbers }

// A block for each of the targets, which has the sources that pass the test.
fn columns(count: Size, has_edge: fn(Int, Int) -> Bool) -> List<Block> {
  List.filled_by(count, target => {
    places = List.filled_by(count, place => place).filter(place => has_edge(place, target))
    Block { sources: places.map(place => Run { from: place, to: place + 1 }), targets: [target] }
  })
}

fn edges_of(blocks: [Block]) -> List<(Int, Int)> {
  blocks
    .flat_map(block => list_numbers(block.sources).flat_map(x => block.targets.map(y => (x, y))))
    .sorted()
}

fn merged_size(count: Size, has_edge: fn(Int, Int) -> Bool) -> Int {
  merge_blocks(columns(count, has_edge), count).sum(block => block.size())
}

test "merging keeps each edge once" (has_edge: [[Bool; 8]; 8]) {
  blocks = columns(8, (x, y) => has_edge[x][y])
  expect edges_of(merge_blocks(blocks, 8)) == edges_of(blocks)
}

test "targets with the same sources share one block, however they're mixed" {
  expect merged_size(256, (x, y) => x % 4 == y % 4) == 2 * 256
}

test "targets with nearly the same sources take about n log n entries" {
  expect merged_size(256, (x, y) => x != 37 * y % 256) <= 2 * 256 * 8
  expect merged_size(256, (x, y) => x < 37 * y % 256) <= 2 * 256 * 8
}
