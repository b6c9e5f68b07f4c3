// Rewrites for a product whose sources, or all its vertices, are contained in an operand of another
// product in the same sum.
import ./terms { Id, Product, Terms }

// `a * x + (a + b) * x` has the edges from a to x twice. If one product's sources are all among
// another's, this drops the targets that the other has too.
pub fn trim_repeats(edit terms: Terms, products: [Product]) -> List<Id> {
  // A product only gives way to later ones, so two can't each leave an edge to the other.
  sorted = products.sorted_by(product => terms.size(product.left))
  sources = Operands.new(terms, sorted.map(product => product.left))
  targets = sorted.map(product => terms.summands(product.right))

  var summands = List<Id>()
  for at, product in sorted {
    var kept = copy targets[at]
    own = sources.summands[at]
    for other in sources.candidates(at, own) {
      // Either test can be long, so the shorter one comes first.
      if kept.size < own.size and not kept.any(id => has_sorted(targets[other], id)) { continue }
      if sources.has_all(other, own) { kept.retain(id => not has_sorted(targets[other], id)) }
    }

    if not kept.is_empty() {
      summands.push(terms.product(Product { ..product, right: terms.sum(kept) }))
    }
  }

  summands
}

// `a * (b + c) + b * c` becomes `a * b * c`. If all of a product's vertices are among another's
// targets, it can stand there in their place.
pub fn nest(edit terms: Terms, products: [Product]) -> List<Id> {
  sorted = products.sorted_by(product => terms.size_of(product))
  targets = Operands.new(terms, sorted.map(product => product.right))

  // For each product, those that move into it, and the vertices whose place they take.
  var guests = List.filled(sorted.size, List<Id>()), replaced = List.filled(sorted.size, Set<Id>())
  var summands = List<Id>()
  for at, product in sorted {
    staying = targets.summands[at].filter(id => not replaced[at].has(id))
    nested = terms.product(Product { ..product, right: terms.sum(staying + guests[at]) })

    // The largest product has nowhere to go. Not reading it keeps a deep expression from being read
    // again at each level.
    if at < sorted.size - 1 {
      vertices = terms.vertices_in(product)
      if targets.candidates(at, vertices).first_where(other => targets.has_all(other, vertices))
          is some(host) {
        guests[host].push(nested)
        replaced[host].extend(vertices)
        continue
      }
    }

    summands.push(nested)
  }

  summands
}

// The summands of one operand of each product, and for each summand, the products that have it.
// All of these lists are sorted.
type Operands { summands: List<List<Id>>, owners: Map<Id, List<Int>> }

fn Operands.new(terms: Terms, operands: [Id]) -> Operands {
  summands = operands.map(operand => terms.summands(operand))
  var owners = Map<Id, List<Int>>()
  for at, ids in summands {
    for id in ids { owners.get_or_insert(id, []).push(at) }
  }

  Operands { summands, owners }
}

// The products after this one that may have all of these summands, since they have the rarest.
fn Operands.candidates(self, at: Int, ids: [Id]) -> [Int] {
  rarest = ids.min_by(id => @owners.get(id)?.size else 0) else panic("a term has a summand")
  owners = @owners.get(rarest) else return []
  owners[owners.partition_point(owner => owner <= at)..]
}

fn Operands.has_all(self, at: Int, ids: [Id]) -> Bool {
  ids.all(id => has_sorted(@summands[at], id))
}

fn has_sorted(ids: [Id], id: Id) -> Bool { ids.get(ids.partition_point(other => other < id)) == id }
