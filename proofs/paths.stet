// Paths through a list of links between numbered nodes. This is only for proofs.

pub type Link = (Int, Int)

// Whether a path leads from a to b. It may be empty. It either does without the last link, or gets
// to that link and goes on from it.
pub spec fn leads(links: [Link], a: Int, b: Int) -> Bool {
  claim if a == b { result }

  (from, to) = links.last() else return a == b
  rest = links[..links.size - 1]
  leads(rest, a, b) or (leads(rest, a, from) and leads(rest, to, b))
}

pub spec fn leads_to_any(links: [Link], a: Int, nodes: [Int]) -> Bool {
  any node in nodes { leads(links, a, node) }
}

pub proof fn one_more_link(links: [Link], link: Link) {
  claim every a: Int {
    every b: Int {
      leads(links + [link], a, b)
        == (leads(links, a, b) or (leads(links, a, link.0) and leads(links, link.1, b)))
    }
  }
}
