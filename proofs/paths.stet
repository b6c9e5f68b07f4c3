// Paths through a list of links between numbered nodes. Its functions are only for proofs.

pub type Link = (Int, Int)

// Whether a path leads from a to b. It may be empty. It either does without the last link, or gets
// to that link and goes on from it.
pub spec fn leads(links: [Link], a: Int, b: Int) -> Bool {
  claim if a == b { result }

  (from, to) = links.last() else return a == b
  rest = links[..links.size - 1]
  leads(rest, a, b) or (leads(rest, a, from) and leads(rest, to, b))
}

pub spec fn leads_to_any(links: [Link], a: Int, nodes: [Int]) -> Bool {
  any node in nodes { leads(links, a, node) }
}

// A path can't leave a set of nodes that no link leaves.
pub proof fn stays_inside(links: [Link], inside: [Bool], a: Int, b: Int) {
  require every link in links {
    if inside.get(link.0) == true { inside.get(link.1) == true }
  }

  claim if inside.get(a) == true and leads(links, a, b) { inside.get(b) == true }

  if links.last() is some((from, to)) {
    rest = links[..links.size - 1]
    stays_inside(rest, inside, a, b)
    stays_inside(rest, inside, a, from)
    stays_inside(rest, inside, to, b)
  }
}

// A path can go on along any link from where it ends.
pub proof fn follows_link(links: [Link], a: Int, link: Link) {
  require links.has(link)

  claim if leads(links, a, link.0) { leads(links, a, link.1) }

  if links.last() is some(last) and last != link {
    rest = links[..links.size - 1]
    follows_link(rest, a, link)
    follows_link(rest, last.1, link)
  }
}

// A path that isn't empty begins with a link.
pub proof fn takes_first_link(links: [Link], a: Int, b: Int) {
  claim leads(links, a, b)
    == (a == b or any link in links { link.0 == a and leads(links, link.1, b) })

  if links.last() is some((from, _)) {
    rest = links[..links.size - 1]
    takes_first_link(rest, a, b)
    takes_first_link(rest, a, from)
  }
}
