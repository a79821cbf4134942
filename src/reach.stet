// A case reaches what a hold on it would protect, through any chain of reliance and appeals.
import graph
import ./cases { CaseId, Cases, linked_case }

// For each case that is reached, the position of the first source that reaches it. A source in a
// circle comes back to itself.
pub type Firsts = Map<CaseId, Size>

// A search stops where an earlier one has been, so no case is entered twice, however many reach it.
pub fn first_to_reach(cases: Cases, sources: [CaseId]) -> Firsts {
  var firsts = Firsts()
  for at, source in sources {
    var unvisited: List<CaseId> = [source]
    while unvisited.pop() is some(id) {
      for other in linked_case(cases, id).relies_on() {
        if firsts.has(other) { continue }
        firsts[other] = at
        unvisited.push(other)
      }
    }
  }

  firsts
}

// How many of the cases that count each source reaches, and how many they reach between them. Here
// a source reaches itself too.
pub data Tally { by_source: List<(CaseId, Int)>, total: Int }

// A search from each source would go over what they share again and again. So this gives each of 64
// cases a bit, finds in one pass which of them every source reaches, and goes on to the next 64.
pub fn tally(cases: Cases, sources: [CaseId], counts: fn(CaseId) -> Bool) -> Tally {
  ids = graph.reachable(sources, id => linked_case(cases, id).relies_on()).keys()
  var nodes = Map<CaseId, Int>(), counted = List<Int>()
  for node, id in ids {
    nodes[id] = node
    if counts(id) { counted.push(node) }
  }

  links = graph.Graph.of_lists(
    ids.map(id => linked_case(cases, id).relies_on().map(other => nodes[other]))
  )
  circles = links.strongly_connected_components()
  source_nodes = sources.map(id => nodes[id])
  var by_source = sources.map(id => (copy id, 0))
  for batch in counted.chunks(64) {
    var bits = List.filled(ids.size, u64(0))
    for bit, node in batch { bits[node] = u64(1) << bit }
    reached = links.gather_bits(circles, bits)
    for at, node in source_nodes { by_source[at].1 += reached[node].count_ones() }
  }

  Tally { by_source, total: counted.size }
}
