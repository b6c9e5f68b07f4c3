// The simplifier's form of an expression. Each distinct subexpression is stored once and has an id,
// so comparing two takes one step. A sum forgets the order and the repeats of its summands.
import ../../sumgraph { Graph }
import ../expression/postfix { Operator, concatenate, pop_operand, pop_operands }

pub type Id = Int
pub data Product { left: Id, right: Id }

// A sum has two or more summands, sorted by id, and none of them is a sum.
pub type Term = vertex(Int) | sum(List<Id>) | product(Product)

pub type Terms { sizes: Map<Term, Int> }

pub fn Terms.new() -> Terms { Terms { sizes: Map() } }

pub fn Terms.get(self, id: Id) -> read Term { @sizes.key_at(id) }

// How many times the term mentions a vertex, when it's written out.
pub fn Terms.size(self, id: Id) -> Int { @sizes.value_at(id) }

pub fn Terms.size_of(self, product: Product) -> Int { @size(product.left) + @size(product.right) }

// A term that isn't a sum is its own only summand.
pub fn Terms.summands(self, id: Id) -> List<Id> {
  if @get(id) is :sum(summands) { summands } else { [id] }
}

// The ids of the vertices that a product mentions, with repeats.
pub fn Terms.vertices_in(self, product: Product) -> List<Id> {
  var vertices = List<Id>(), pending: List<Id> = [product.right, product.left]
  while pending.pop() is some(id) {
    match @get(id) {
      :vertex(_) => vertices.push(id)
      :sum(summands) => pending.extend(summands)
      :product(inner) => pending.extend([inner.right, inner.left])
    }
  }

  vertices
}

pub fn Terms.product(edit self, product: Product) -> Id {
  @sizes.position_or_insert(:product(product), @size_of(product))
}

// The same product, regrouped so that `left` is its first factor.
pub fn Terms.split_first(edit self, product: Product) -> Product {
  var first = product.left, rest: List<Id> = [product.right]
  while @get(first) is :product(inner) {
    rest.push(inner.right)
    first = inner.left
  }

  Product { left: first, right: @balanced_product(rest.reversed()) }
}

// The same product, regrouped so that `right` is its last factor.
pub fn Terms.split_last(edit self, product: Product) -> Product {
  var rest: List<Id> = [product.left], last = product.right
  while @get(last) is :product(inner) {
    rest.push(inner.left)
    last = inner.right
  }

  Product { left: @balanced_product(rest), right: last }
}

// Grouping by halves leaves both ends near the top, so the next split is cheap too.
fn Terms.balanced_product(edit self, factors: [Id]) -> Id {
  require not factors.is_empty()

  claim terminates

  if factors is [only] { return only }
  middle = factors.size / 2

  // allow(deep-input): each call has half the factors
  left = @balanced_product(factors[..middle])
  @product(Product { left, right: @balanced_product(factors[middle..]) })
}

pub fn Terms.sum(edit self, parts: [Id]) -> Id {
  require not parts.is_empty()

  var summands = List<Id>()
  for part in parts {
    if @get(part) is :sum(inner) { summands.extend(inner) } else { summands.push(part) }
  }

  summands.sort()
  summands.dedup()
  if summands is [only] { return only }

  size = summands.sum(summand => @size(summand))
  @sizes.position_or_insert(:sum(summands), size)
}

// Operands that are all joined by the same operator, however they were grouped.
data Series { operator: Operator, operands: Deque<Id> }

// Stores a graph's expression, with each vertex as its position in `vertices`. Returns none if it's
// empty.
pub fn Terms.add_graph<V: Key + Copy + Owned>(
  edit self,
  graph: Graph<V>,
  edit vertices: Set<V>,
) -> Id? {
  whole = try graph.fold<Series>((take node) => match take node {
    :vertex(vertex) => {
      vertices.add(vertex)
      number = vertices.position(vertex) else panic("it was just added")
      Series {
        operator: :overlay,
        operands: Deque<Id>.of([@sizes.position_or_insert(:vertex(number), 1)]),
      }
    }
    :overlay(left, right) => @join_series(:overlay, left, right)
    :connect(left, right) => @join_series(:connect, left, right)
  })

  @close_series(whole)
}

fn Terms.join_series(
  edit self,
  operator: Operator,
  take left: Series,
  take right: Series,
) -> Series {
  Series {
    operator,
    operands: concatenate(@operands_for(operator, left), @operands_for(operator, right)),
  }
}

fn Terms.operands_for(edit self, operator: Operator, take series: Series) -> Deque<Id> {
  if series.operator == operator or series.operands.size == 1 {
    series.operands
  } else {
    Deque<Id>.of([@close_series(series)])
  }
}

// Products are grouped to the right, so that `left` is the first factor.
fn Terms.close_series(edit self, take series: Series) -> Id {
  var operands = series.operands.into_list()
  if series.operator == :overlay { return @sum(operands) }

  var right = pop_operand(edit operands)
  for left in reverse operands { right = @product(Product { left, right }) }
  right
}

// Rewrites each sum once those inside it have been rewritten. A term's parts have lower ids than it
// does, so they come first.
pub fn Terms.rewrite_outward(
  edit self,
  root: Id,
  rewrite: fn(edit Terms, [Product]) -> List<Id>,
) -> Id {
  var new_ids = List<Id>()
  for id in 0..=root {
    new_ids.push(match copy @get(id) {
      :vertex(_) => id
      :product(product) =>
        @product(Product { left: new_ids[product.left], right: new_ids[product.right] })
      :sum(summands) => {
        sum = @sum(summands.map(summand => new_ids[summand]))
        @sum(@rewrite_sum(sum, rewrite))
      }
    })
  }

  new_ids[root]
}

type Instruction = write(Id) | join(Operator)

// Writes a term out as a graph, from the top down. In each sum, it first replaces the products with
// the terms that `rewrite` returns for them, and then carries on inside those.
pub fn Terms.to_graph<V: Key + Copy + Owned>(
  edit self,
  root: Id,
  vertices: Set<V>,
  rewrite: fn(edit Terms, [Product]) -> List<Id>,
) -> Graph<V> {
  var pending: List<Instruction> = [:write(root)], written = List<Graph<V>>()
  while pending.pop() is some(instruction) {
    match instruction {
      :write(id) => match @get(id) {
        :vertex(number) => written.push(Graph<V>.vertex(vertices.key_at(number)))
        :product(product) =>
          pending.extend([:join(:connect), :write(product.right), :write(product.left)])
        :sum(_) => {
          summands = @rewrite_sum(id, rewrite)
          for summand in reverse summands[1..] {
            pending.extend([:join(:overlay), :write(summand)])
          }

          pending.push(:write(summands[0]))
        }
      }
      :join(operator) => {
        (left, right) = pop_operands(edit written)
        written.push(match operator {
          :overlay => left.overlay(right)
          :connect => left.connect(right)
        })
      }
    }
  }

  pop_operand(edit written)
}

fn Terms.rewrite_sum(
  edit self,
  sum: Id,
  rewrite: fn(edit Terms, [Product]) -> List<Id>,
) -> List<Id> {
  var others = List<Id>(), products = List<Product>()
  for summand in @summands(sum) {
    if @get(summand) is :product(product) { products.push(product) } else { others.push(summand) }
  }

  if products.size < 2 { return @summands(sum) }
  others + rewrite(edit self, products)
}
