// A case reaches what a hold on it would protect, through any chain of reliance and appeals.
import ./cases { CaseId, Cases, linked_case }

// For each case that is reached, the position of the first source that reaches it. A source in a
// circle comes back to itself.
pub type Firsts = Map<CaseId, Size>

// A search stops where an earlier one has been, so no case is entered twice, however many reach it.
pub fn first_to_reach(cases: Cases, sources: [CaseId]) -> Firsts {
  var firsts = Firsts()
  for at, source in sources {
    var unvisited: List<CaseId> = [source]
    while unvisited.pop() is some(id) {
      for other in linked_case(cases, id).relies_on() {
        if firsts.has(other) { continue }
        firsts[other] = at
        unvisited.push(other)
      }
    }
  }

  firsts
}
