// Rewrites that factor shared neighbors out of the products in a sum. The simplifier also applies
// `factor_parts` to the reversed graph, which factors out shared targets.
import ./terms { Id, Product, Terms }

// `a * x + a * y` becomes `a * (x + y)`, and `a * x + b * x` becomes `(a + b) * x`. It does both at
// once, or two deep expressions that agree at both ends would take a pass for each level.
pub fn factor_whole(edit terms: Terms, products: [Product]) -> List<Id> {
  var rights_of = Map<Id, List<Id>>(), lefts_of = Map<Id, List<Id>>()
  for product in products {
    split = terms.split_first(product)
    rights_of.get_or_insert(split.left, []).push(split.right)
  }

  for left, rights in rights_of {
    split = terms.split_last(Product { left, right: terms.sum(rights) })
    lefts_of.get_or_insert(split.right, []).push(split.left)
  }

  lefts_of.map((right, lefts) => terms.product(Product { left: terms.sum(lefts), right }))
}

// A product, and the summands of its left operand that some other product has there too.
data Row { product: Product, shared: List<Id> }

// The rows from `from` up to `to`, which have the same first `depth` shared summands.
data Group { from: Size, to: Size, depth: Size }

// `(s + a) * x + (s + b) * y` becomes `s * (x + y) + a * x + b * y`, if s is large enough to pay
// for writing x and y twice.
//
// Finding the best groups is NP-hard. This sorts each row's summands with the commonest first,
// sorts the rows, and considers each run of rows that begin alike.
pub fn factor_parts(edit terms: Terms, products: [Product]) -> List<Id> {
  // A dense, irregular graph takes hundreds of rounds that each save a little, and those are much
  // cheaper here than as passes over the whole expression. After saving a sixteenth, it gives the
  // other rules a turn, since going on in one direction would spoil some of what they'd find.
  enough = total_size(terms, products) * 15 / 16
  var current = copy products
  while total_size(terms, current) > enough {
    current = factor_groups(edit terms, current) else break
  }

  current.map(product => terms.product(product))
}

fn total_size(terms: Terms, products: [Product]) -> Int {
  products.sum(product => terms.size_of(product))
}

// Returns none if no group would make the expression smaller.
fn factor_groups(edit terms: Terms, products: [Product]) -> List<Product>? {
  rows = sorted_rows(terms, products)
  var is_used = List.filled(rows.size, false), factored = List<Product>()
  for group in groups_that_save(terms, rows) {
    if is_used[group.from..group.to].has(true) { continue }
    is_used[group.from..group.to].fill(true)

    members = rows[group.from..group.to]
    common = Set.of(members[0].shared[..group.depth])
    rights = members.map(row => row.product.right)
    factored.push(Product { left: terms.sum(common.keys()), right: terms.sum(rights) })
    for row in members {
      rest = terms.summands(row.product.left).filter(id => not common.has(id))
      if not rest.is_empty() {
        factored.push(Product { ..row.product, left: terms.sum(rest) })
      }
    }
  }

  if factored.is_empty() { return none }
  for at, row in rows {
    if not is_used[at] { factored.push(row.product) }
  }

  factored
}

fn sorted_rows(terms: Terms, products: [Product]) -> List<Row> {
  var counts = Map<Id, Int>()
  for product in products {
    for id in terms.summands(product.left) { counts.increment(id) }
  }

  var rows = products.map(product => {
    var shared = terms.summands(product.left).filter(id => counts[id] > 1)
    shared.sort_by_int(id => -counts[id])
    Row { product, shared }
  })

  rows.sort_with((a, b) => a.shared < b.shared)
  rows
}

// The groups that would make the expression smaller, best first.
fn groups_that_save(terms: Terms, rows: [Row]) -> List<Group> {
  var found = List<(Group, Int)>()

  // Each group goes with the size of the summands that its rows have in common.
  var pending: List<(Group, Int)> = [(Group { from: 0, to: rows.size, depth: 0 }, 0)]
  while pending.pop() is some((group, common_size)) {
    members = rows[group.from..group.to]
    saved = saving(terms, members, common_size)
    if saved > 0 { found.push((group, saved)) }

    var from = group.from
    for run in members.chunks_by(row => row.shared.get(group.depth)) {
      if run.size > 1 and run[0].shared.get(group.depth) is some(next) {
        pending.push(
          (
            Group { from, to: from + run.size, depth: group.depth + 1 },
            common_size + terms.size(next),
          )
        )
      }

      from += run.size
    }
  }

  found.sort_by_int(((_, saved)) => -saved)
  found.map(((group, _)) => group)
}

// The common part is written once for all the rows, but a row that has more on its left has to
// write its right operand a second time.
fn saving(terms: Terms, rows: [Row], common_size: Int) -> Int {
  repeated = rows.sum(row => if terms.size(row.product.left) > common_size {
    terms.size(row.product.right)
  } else {
    0
  })

  (rows.size - 1) * common_size - repeated
}
