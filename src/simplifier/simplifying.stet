// The simplifier. Rules propose rewrites, and this file decides which to accept.

part of sumgraph

// An equal graph with a smaller expression, or else this one as it is. It goes on until no rule
// helps, but the result isn't always the smallest possible.
pub fn Graph.simplified(self) -> Graph<V> {
  claim result.size() < @size() or identical(result, self)

  // This holds because each component is tested by `==`. The rules themselves aren't proved.
  claim result.is_same(self)

  // A component that takes many rounds would otherwise have all the others read again in each.
  simpler = Graph.sum_of(@components().map(component => component.simplified_component()))
  if simpler.size() < @size() { simpler } else { self }
}

fn Graph.simplified_component(self) -> Graph<V> {
  claim result.is_same(self)

  // No expression is smaller than one that mentions each vertex once.
  if @size() == @vertices().size { return self }

  var best = copy self
  loop {
    decreases best.size()

    before = best.size()
    best.accept_if_smaller(best.absorb_vertices())
    for rule in Rule.all { best.try_rule(rule) }
    if best.size() == before { break }
  }

  if best.size() == @size() { return self }
  if best != self { panic("simplifying changed the graph") }
  best
}

// Factoring a sum can let those inside it be factored, or the one around it. A pass in each
// direction follows either to its end, where one direction alone would take a pass for each level.
type Rule = factor_inward | factor_outward | trim_repeats | nest | factor_parts

fn Graph.try_rule(edit self, rule: Rule) {
  @accept_if_smaller(@rewritten(rule))

  // These two treat sources and targets alike.
  if rule is :factor_inward | :factor_outward { return }
  @accept_if_smaller(@reversed().rewritten(rule).reversed())
}

fn Graph.accept_if_smaller(edit self, take candidate: Graph<V>) {
  claim identical(self, if candidate.size() < (old self).size() { candidate } else { old self })

  if candidate.size() < @size() { self = candidate }
}

// Applies a rule to every sum in the expression.
fn Graph.rewritten(self, rule: Rule) -> Graph<V> {
  var store = Terms.new(), vertices = Set<V>()
  var root = store.add_graph(self, edit vertices) else return self
  if rule == :factor_outward { root = store.rewrite_outward(root, factoring.factor_whole) }
  store.to_graph(root, vertices, (edit terms, products) => match rule {
    :factor_inward | :factor_outward => factoring.factor_whole(edit terms, products)
    :trim_repeats => containment.trim_repeats(edit terms, products)
    :nest => containment.nest(edit terms, products)
    :factor_parts => factoring.factor_parts(edit terms, products)
  })
}
