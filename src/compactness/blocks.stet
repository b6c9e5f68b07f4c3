// Covers a graph's edges with blocks, which are bicliques, in few entries. It merges blocks that
// have nearly the same sources: `(s + a) * x + (s + b) * y` becomes `s * (x + y)`, and `a * x` and
// `b * y` are set aside.
import random
import ./runs { Overlap, Run, count_numbers, count_shared, covers, overlap }

// A source goes by its place in a sweep's order. Neighbors there have nearly the same targets, so a
// block's sources come in long runs, and take far less memory than its edges would. Regrouping's
// `Groups` wouldn't do here, since filling them visits every edge, and only equal lists are joined.
pub data Block { sources: List<Run>, targets: List<Int> }

pub spec fn Block.is_edge(self, place: Int, target: Int) -> Bool {
  covers(@sources, place) and @targets.has(target)
}

pub spec fn any_has_edge(blocks: [Block], place: Int, target: Int) -> Bool {
  any block in blocks { block.is_edge(place, target) }
}

pub fn Block.size(self) -> Int { count_numbers(@sources) + @targets.size }

// Leaves out a block that has no sources.
pub fn add_block(edit blocks: List<Block>, take block: Block) {
  claim every place: Int {
    every y: Int {
      any_has_edge(blocks, place, y)
        == (any_has_edge(old blocks, place, y) or block.is_edge(place, y))
    }
  }

  if not block.sources.is_empty() { blocks.push(block) }
}

// Each round allows a merge to set aside twice as much as the last one did, so that the most alike
// blocks are merged first.
pub fn merge_blocks(take blocks: List<Block>, place_count: Size) -> List<Block> {
  claim every place: Int {
    every y: Int {
      any_has_edge(result, place, y) == any_has_edge(blocks, place, y)
    }
  }

  spec all = blocks

  // The seed is fixed, so an expression is always rewritten in the same way.
  var done = List<Block>(), allowance = 1, rng = random.new(0)
  while not blocks.is_empty() {
    invariant every place: Int {
      every y: Int {
        any_has_edge(all, place, y)
          == (any_has_edge(blocks, place, y) or any_has_edge(done, place, y))
      }
    }

    // Blocks that differ in fewer sources than the allowance are likely to agree on this sample.
    // Sorting by its weight brings them together, however far apart they were written.
    weights = sample_places(edit rng, place_count, one_in: allowance)
    blocks.sort_by_int(block => block.sources.sum(run => weights[run.to] - weights[run.from]))
    blocks = retire_small(merge_neighbors(blocks, allowance, edit done), allowance, edit done)
    allowance *= 2
  }

  done
}

// Gives a random weight to some of the places, and returns the total weight before each place.
// Taking them at even steps could miss a whole group of sources that also comes at even steps.
fn sample_places(edit rng: random.Rng, count: Size, one_in: Int) -> List<Int> {
  var totals: List<Int> = [0]
  for at in 0..count {
    totals.push(totals[at] + if rng.below(one_in) == 0 { rng.below(1 << 30) } else { 0 })
  }

  totals
}

fn merge_neighbors(
  take blocks: List<Block>,
  allowance: Int,
  edit done: List<Block>,
) -> List<Block> {
  claim every place: Int {
    every y: Int {
      (any_has_edge(result, place, y) or any_has_edge(done, place, y))
        == (any_has_edge(blocks, place, y) or any_has_edge(old done, place, y))
    }
  }

  var merged = List<Block>()
  for block in take blocks {
    if merged.last() is some(last) and merging_cost(last, block) <= allowance {
      previous = merged.pop() else panic("there's a last block")
      merged.push(previous.merge(block, edit done))
    } else {
      merged.push(block)
    }
  }

  merged
}

// The size of what merging these would set aside.
fn merging_cost(a: Block, b: Block) -> Int {
  shared = count_shared(a.sources, b.sources)
  a.size_without(shared) + b.size_without(shared)
}

fn Block.size_without(self, source_count: Int) -> Int {
  others = count_numbers(@sources) - source_count
  if others == 0 { 0 } else { others + @targets.size }
}

// The block of the sources that both have. Their other edges are set aside in `done`.
fn Block.merge(take self, take other: Block, edit done: List<Block>) -> Block {
  claim every place: Int {
    every y: Int {
      (result.is_edge(place, y) or any_has_edge(done, place, y))
        == (@is_edge(place, y) or other.is_edge(place, y) or any_has_edge(old done, place, y))
    }
  }

  Overlap { first_only, both, second_only } = overlap(@sources, other.sources)

  // Testing first saves copying the targets of a block that many equal ones are merged into.
  if not first_only.is_empty() { done.push(Block { sources: first_only, targets: @targets }) }
  if not second_only.is_empty() {
    done.push(Block { sources: second_only, targets: other.targets })
  }

  @targets.extend(other.targets)
  Block { sources: both, targets: @targets }
}

// Sets aside the blocks that have too few sources for a costlier merge to pay, and returns the
// others.
fn retire_small(take blocks: List<Block>, allowance: Int, edit done: List<Block>) -> List<Block> {
  claim every place: Int {
    every y: Int {
      (any_has_edge(result, place, y) or any_has_edge(done, place, y))
        == (any_has_edge(blocks, place, y) or any_has_edge(old done, place, y))
    }
  }

  var large = List<Block>()
  spec all = blocks
  for at, block in take blocks {
    invariant every place: Int {
      every y: Int {
        (any_has_edge(large, place, y) or any_has_edge(done, place, y))
          == (any_has_edge(all[..at], place, y) or any_has_edge(old done, place, y))
      }
    }

    if count_numbers(block.sources) > allowance {
      large.push(block)
    } else {
      add_block(edit done, block)
    }
  }

  large
}
