// An expression is stored in postfix order, so `(a + b) * c` is the tokens `a b + c *`. One loop
// with a stack of operands can then read it, however deeply it's nested.

pub type Operator = overlay | connect
pub type Token<V> = vertex(V) | join(Operator)

// Removes the two operands of the operator that a loop has just reached.
pub fn pop_operands<T>(edit stack: List<T>) -> (T, T) {
  require stack.size >= 2

  right = pop_operand(edit stack)
  (pop_operand(edit stack), right)
}

pub fn pop_operand<T>(edit stack: List<T>) -> T {
  require stack.size >= 1

  stack.pop() else panic("the stack isn't empty")
}

// Moves the shorter side's items, so that building up n items takes at most n log n moves.
pub fn concatenate<T>(take front: Deque<T>, take back: Deque<T>) -> Deque<T> {
  claim identical(result.items(), front.items() + back.items())

  spec all = front.items() + back.items()
  if front.size >= back.size {
    while back.pop_front() is some(item) { front.push_back(item) }

    front
  } else {
    while front.pop_back() is some(item) {
      invariant identical(front.items() + back.items(), all)

      back.push_front(item)
    }

    back
  }
}

// Finds the first token of the operand whose tokens stop at `end`.
pub fn operand_start<V>(tokens: Deque<Token<V>>, end: Size, operand: ProofOnly<Tree<V>>) -> Int {
  require end <= tokens.size

  spec first = end - operand.tokens().size
  spec is_there =
    operand.has_no_gaps() and first >= 0 and identical(tokens.items()[first..end], operand.tokens())

  claim if is_there { result == first }

  var start = Int(end), missing = 1
  spec var unread: [Tree<V>] = [operand]
  while missing > 0 {
    invariant if is_there {
      missing == unread.size
        and first <= start <= end
        and identical(tokens.items()[first..start], written(unread))
        and every tree in unread { tree.has_no_gaps() }
    }

    start -= 1
    missing += if tokens[start] is :vertex(_) { -1 } else { 1 }
    spec unread = if unread.last() is some(last) {
      unread[..unread.size - 1] + last.operands()
    } else {
      unread
    }
  }

  start
}

// The rest of this file says what the tokens mean. It's only for proofs, and is never compiled.

pub spec type Tree<V> = empty | vertex(V) | join(Operator, Tree<V>, Tree<V>)

pub spec fn Tree.is_vertex<V: Equal>(self, x: V) -> Bool {
  match self {
    :empty => false
    :vertex(vertex) => vertex == x
    :join(_, left, right) => left.is_vertex(x) or right.is_vertex(x)
  }
}

pub spec fn Tree.is_edge<V: Equal>(self, x: V, y: V) -> Bool {
  claim if result { @is_vertex(x) and @is_vertex(y) }

  :join(operator, left, right) = self else return false
  left.is_edge(x, y)
    or right.is_edge(x, y)
    or (operator == :connect and left.is_vertex(x) and right.is_vertex(y))
}

pub spec fn Tree.size(self) -> Int {
  claim result >= 0

  match self {
    :empty => 0
    :vertex(_) => 1
    :join(_, left, right) => left.size() + right.size()
  }
}

pub spec fn Tree.mentions_of<V: Equal>(self, x: V) -> Int {
  claim 0 <= result <= @size()
  claim (result > 0) == @is_vertex(x)

  match self {
    :empty => 0
    :vertex(vertex) => Int(vertex == x)
    :join(_, left, right) => left.mentions_of(x) + right.mentions_of(x)
  }
}

pub spec fn Tree.joined(self, operator: Operator, other: Tree<V>) -> Tree<V> {
  if self is :empty { return other }
  if other is :empty { return self }
  :join(operator, self, other)
}

// The empty graph has no tokens, so it can't be an operand.
pub spec fn Tree.has_no_gaps(self) -> Bool {
  match self {
    :empty => false
    :vertex(_) => true
    :join(_, left, right) => left.has_no_gaps() and right.has_no_gaps()
  }
}

pub spec fn Tree.tokens(self) -> [Token<V>] {
  claim if @has_no_gaps() { result.size == 2 * @size() - 1 }

  match self {
    :empty => []
    :vertex(vertex) => [Token<V>.vertex(vertex)]
    :join(operator, left, right) => left.tokens() + right.tokens() + [Token<V>.join(operator)]
  }
}

pub spec fn Tree.operands(self) -> [Tree<V>] {
  :join(_, left, right) = self else return []
  [left, right]
}

// The tokens of several trees, one after another.
pub spec fn written<V>(trees: [Tree<V>]) -> [Token<V>] {
  last = trees.last() else return []
  written(trees[..trees.size - 1]) + last.tokens()
}

// The subexpressions that a loop's stack stands for, once it has read these tokens.
pub spec fn operands_after<V>(tokens: [Token<V>]) -> [Tree<V>] {
  last = tokens.last() else return []
  stack = operands_after(tokens[..tokens.size - 1])
  rest = stack.size - 2
  match last {
    :vertex(vertex) => stack + [Tree<V>.vertex(vertex)]
    :join(_) if rest < 0 => stack
    :join(operator) => stack[..rest] + [Tree<V>.join(operator, stack[rest], stack[rest + 1])]
  }
}

// Reading a tree's tokens leaves that tree on top of the stack.
pub proof fn reads_back<V>(before: [Token<V>], tree: Tree<V>) {
  require tree.has_no_gaps()

  claim identical(operands_after(before + tree.tokens()), operands_after(before) + [tree])

  if tree is :join(_, left, right) {
    reads_back(before, left)
    reads_back(before + left.tokens(), right)
  }
}

// Each operator finds its two operands on the stack.
pub proof fn operands_are_ready<V>(before: [Token<V>], tree: Tree<V>, at: Int) {
  require tree.has_no_gaps(), 0 <= at < tree.tokens().size

  claim tree.tokens()[at] is :vertex(_) or operands_after(before + tree.tokens()[..at]).size >= 2

  if tree is :join(_, left, right) {
    middle = left.tokens().size
    if at < middle {
      operands_are_ready(before, left, at)
    } else if at < middle + right.tokens().size {
      operands_are_ready(before + left.tokens(), right, at - middle)
    } else {
      reads_back(before + left.tokens(), right)
    }
  }
}

pub proof fn mentions_its_vertices<V: Equal>(tree: Tree<V>, x: V) {
  claim tree.is_vertex(x) == any token in tree.tokens() { token is :vertex(each) and each == x }
}

pub proof fn mentions_are_counted<V: Equal>(tree: Tree<V>, x: V) {
  claim tree.mentions_of(x) == tree.tokens().count(token => token is :vertex(each) and each == x)
}

spec fn Tree.mentions<V: Equal>(self) -> [V] {
  claim result.size == @size()
  claim every x: V { result.has(x) == @is_vertex(x) }

  match self {
    :empty => []
    :vertex(vertex) => [vertex]
    :join(_, left, right) => left.mentions() + right.mentions()
  }
}

pub proof fn vertices_are_within_size<V: Key + Copy>(tree: Tree<V>, vertices: Set<V>) {
  require every x: V { not vertices.has(x) or tree.is_vertex(x) }

  claim vertices.size <= tree.size()

  pigeonhole(vertices.keys(), x => x, tree.mentions())
}
