// A case reaches what a hold on it would protect, through any chain of reliance and appeals.
import graph
import ./cases { CaseId, Cases, linked_case }
import ./holds { relies_on }

// For each case that is reached, the position of the first source that reaches it. A source in a
// circle comes back to itself.
pub type Firsts = Map<CaseId, Size>

// Whether each case that `from` relies on is reached by the source at `at`, or by an earlier one.
spec fn passes_on(firsts: Firsts, cases: Cases, from: CaseId, at: Int) -> Bool {
  every to: CaseId {
    if relies_on(cases, from, to) { firsts.get(to) is some(first) and first <= at }
  }
}

pub spec fn covers(firsts: Firsts, cases: Cases, sources: [CaseId]) -> Bool {
  (every at, source in sources { passes_on(firsts, cases, source, at) })
    and (every id, first in firsts { first < sources.size and passes_on(firsts, cases, id, first) })
}

// Whether this is a chain of one link or more, from the first case to the second.
pub spec fn is_chain(cases: Cases, chain: [CaseId], from: CaseId, to: CaseId) -> Bool {
  chain.size >= 2
    and chain.first() == from
    and chain.last() == to
    and every i in 1..chain.size { relies_on(cases, chain[i - 1], chain[i]) }
}

// A search stops where an earlier one has been, so no case is entered twice, however many reach it.
pub fn first_to_reach(cases: Cases, sources: [CaseId]) -> Firsts {
  claim covers(result, cases, sources)

  var firsts = Firsts()
  for at, source in sources {
    invariant every i in 0..at { passes_on(firsts, cases, sources[i], i) }
    invariant every from, first in firsts { first < at and passes_on(firsts, cases, from, first) }

    var unvisited: List<CaseId> = [source]
    while unvisited.pop() is some(id) {
      invariant every i in 0..at { passes_on(firsts, cases, sources[i], i) }
      invariant unvisited.has(source) or passes_on(firsts, cases, source, at)
      invariant every from, first in firsts {
        first <= at
          and ((first == at and unvisited.has(from)) or passes_on(firsts, cases, from, first))
      }

      others = linked_case(cases, id).relies_on()
      for done, other in others {
        invariant every seen in others[..done] { firsts.has(seen) }
        invariant every i in 0..at { passes_on(firsts, cases, sources[i], i) }
        invariant source == id or unvisited.has(source) or passes_on(firsts, cases, source, at)
        invariant every from, first in firsts {
          first <= at
            and ((first == at and (from == id or unvisited.has(from)))
              or passes_on(firsts, cases, from, first))
        }

        if firsts.has(other) { continue }
        firsts[other] = at
        unvisited.push(other)
      }
    }
  }

  firsts
}

pub proof fn covers_any_chain(
  firsts: Firsts,
  cases: Cases,
  sources: [CaseId],
  at: Size,
  chain: [CaseId],
  to: CaseId,
) {
  require covers(firsts, cases, sources), at < sources.size, is_chain(cases, chain, sources[at], to)
  claim firsts.get(to) is some(first) and first <= at

  if chain.size > 2 {
    covers_any_chain(firsts, cases, sources, at, chain[..chain.size - 1], chain[chain.size - 2])
  }
}

// How many of the cases that count each source reaches, and how many they reach between them. Here
// a source reaches itself too.
pub data Tally { by_source: List<(CaseId, Int)>, total: Int }

// A search from each source would go over what they share again and again. So this gives each of 64
// cases a bit, finds in one pass which of them every source reaches, and goes on to the next 64.
pub fn tally(cases: Cases, sources: [CaseId], counts: fn(CaseId) -> Bool) -> Tally {
  ids = graph.reachable(sources, id => linked_case(cases, id).relies_on()).keys()
  var nodes = Map<CaseId, Int>(), counted = List<Int>()
  for node, id in ids {
    nodes[id] = node
    if counts(id) { counted.push(node) }
  }

  links = graph.Graph.of_lists(
    ids.map(id => linked_case(cases, id).relies_on().map(other => nodes[other]))
  )
  circles = links.strongly_connected_components()
  source_nodes = sources.map(id => nodes[id])
  var by_source = sources.map(id => (copy id, 0))
  for batch in counted.chunks(64) {
    var bits = List.filled(ids.size, u64(0))
    for bit, node in batch { bits[node] = u64(1) << bit }
    reached = links.gather_bits(circles, bits)
    for at, node in source_nodes { by_source[at].1 += reached[node].count_ones() }
  }

  Tally { by_source, total: counted.size }
}
