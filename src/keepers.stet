// A keeper is a case that keeps every folder that it reaches, with no date.
import time { Date }
import ./cases { Case, CaseId }
import ./office { Office }
import ./reach { Firsts, first_to_reach, is_chain }

// Why a case is a keeper. If one of its series has no rule, nobody can tell what it would lend.
pub type Need = open | unscheduled(series: Text)

pub data Keeper { case: CaseId, need: Need }

// Returns each reason for which the case is a keeper, in order of precedence.
pub fn needs_of(office: Office, case: Case, today: Date) -> List<Need> {
  claim result.is_empty() != is_keeper(office, case, today)

  var needs = List<Need>()
  if case.is_open(today) { needs.push(:open) }
  if office.unscheduled_series(case) is some(series) { needs.push(:unscheduled(series)) }
  needs
}

spec fn is_keeper(office: Office, case: Case, today: Date) -> Bool {
  not (case.is_closed_on(today) and office.has_rule_for_every_series(case))
}

spec fn has_every_keeper(keepers: [Keeper], office: Office, today: Date) -> Bool {
  every id, case in office.cases {
    if is_keeper(office, case, today) {
      any keeper in keepers { keeper.case == id }
    }
  }
}

// The keepers in order of precedence, and which of them is the first to reach each case.
pub type Keepers { ranked: List<Keeper>, firsts: Firsts }

spec fn Keepers.ids(self) -> List<CaseId> { @ranked.map(keeper => keeper.case) }

pub spec fn Keepers.covers(self, office: Office, today: Date) -> Bool {
  has_every_keeper(@ranked, office, today) and reach.covers(@firsts, office.cases, @ids())
}

// The open cases come first, and each kind is in the order of cases.csv.
pub fn Keepers.new(office: Office, today: Date) -> Keepers {
  claim result.covers(office, today)

  var ranked = all_keepers(office, today)
  ranked.sort_by(keeper => keeper.need != :open)
  firsts = first_to_reach(office.cases, ranked.map(keeper => keeper.case))
  Keepers { ranked, firsts }
}

fn all_keepers(office: Office, today: Date) -> List<Keeper> {
  claim has_every_keeper(result, office, today)

  var keepers = List<Keeper>()
  for id, case in office.cases {
    if needs_of(office, case, today) is [need, ..] { keepers.push(Keeper { case: id, need }) }
  }

  keepers
}

pub spec fn Keepers.reaches(self, id: CaseId) -> Bool { @firsts.has(id) }

pub fn Keepers.first_for(self, id: CaseId) -> Keeper? { @ranked[try @firsts.get(id)] }

pub proof fn no_keeper_is_lost(
  keepers: Keepers,
  office: Office,
  today: Date,
  source: Case,
  chain: [CaseId],
  id: CaseId,
) {
  require keepers.covers(office, today), office.cases.get(source.id) == source
  require is_keeper(office, source, today), is_chain(office.cases, chain, source.id, id)
  claim keepers.reaches(id)

  if keepers.ids().find(source.id) is some(at) {
    reach.covers_any_chain(keepers.firsts, office.cases, keepers.ids(), at, chain, id)
  }
}
