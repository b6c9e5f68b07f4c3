// How large a filter lets its attempts at regrouping be, as its finished pieces add up. The numbers
// are tuning. They decide sizes and times, and never which edges are kept.

// Up to about this many times its size, regrouping a piece adds less than splitting it would.
const least_piece_growth = 3

// Pieces that come to this many times the size that they began with will be compacted anyway.
const runaway_growth = 32

// The whole is tried again when the finished pieces are larger than the checkpoint.
pub type Budget { start_size: Size, checkpoint: Int }

pub fn Budget.new(start_size: Size) -> Budget { Budget { start_size, checkpoint: start_size } }

// If the filter goes by groups that are mixed all through a piece, both halves have all the groups,
// and splitting only ends in a list of edges. So the more it has added, the more a piece may grow.
pub fn Budget.limit_for_piece(self, piece_size: Size, done_size: Size) -> Int {
  max(least_piece_growth, (done_size / @start_size).isqrt()) * piece_size
}

// The limit for regrouping the whole, or none if it isn't time to. It's time whenever the pieces
// have doubled in size, which stops them from growing far beyond what the whole would be.
pub fn Budget.next_limit_for_whole(edit self, done_size: Size) -> Int? {
  if done_size <= @checkpoint { return none }
  @checkpoint *= 2

  // A looser limit gives up on the pieces sooner.
  if @checkpoint > runaway_growth * @start_size { 2 * @checkpoint } else { @checkpoint }
}
