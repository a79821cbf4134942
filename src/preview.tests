// Compares the path from the office's files to the preview with a plain model of the rules. The
// model works in whole years on dates written as numbers, and calls nothing of the program's.
import ./blockers
import ./cases { CaseId }
import ./explanation
import ./intake
import ./samples { date }

type Id = a | b | c | d
type Filing = first | second | both
type Kind = closed | reopened | no_appeal
type Starts = closure | year_end | appeal_end
type Years = Int where 0 <= it <= 3

// Few days, so that events often share one, and periods often end on the day of the preview.
type Day = Int where 0 <= it <= 11

table NoDate  | cell: Str {
  empty       | ""
  space       | " "
  placeholder | "1900-01-01"
  latest      | "1900-12-31"
  slip        | "0215-03-04"
}

data ModelRule { is_first: Bool, starts: Starts, years: Years, is_transfer: Bool, is_lent: Bool }
data ModelCase { filing: Filing, closed: Day? }
data ModelEvent { case: Id, kind: Kind, day: Day }
data UndatedEvent { case: Id, kind: Kind, date: NoDate }
data ModelLink { from: Id, to: Id, is_appeal: Bool }
data ModelHold { case: Id, released: Day? }

type Few<T> = List<T> where it.size <= 3
type Links = List<ModelLink> where it.size <= 5

// For each case that has left cases.csv, the last day for which its entry says that it was kept.
type Removals = [Day?; 4]

// What an entry says of the period that set its date.
table Basis | rule: Str | origin: Str {
  closure   | "R0"      | "when it was closed"
  again     | "R0"      | "when it was closed again"
  year_end  | "R0"      | "the end of the year it was closed"
  appeal    | "R0"      | "when appeal a finished"
  no_appeal | "R0"      | "when it was found to have no appeal"
  borrowed  | "R0 of a" | "when it was closed"
}

type Bases = [(Basis, Day)?; 4]

data World {
  rules: (ModelRule, ModelRule, ModelRule),
  cases: [ModelCase; 4],
  events: Few<ModelEvent>,
  undated: UndatedEvent?,
  links: Links,
  holds: Few<ModelHold>,
  removed: Removals,
  mistyped: Few<Id>,  // the cases that also have a series for which there is never a rule
  bases: Bases,
}

// Such as 20200630.
fn stamp(day: Day) -> Int { (2020 + day / 3) * 10_000 + [101, 630, 1231][day % 3] }

fn written(stamp: Int) -> Text {
  "{stamp / 10_000}-{(stamp / 100 % 100).zero_pad(2)}-{(stamp % 100).zero_pad(2)}"
}

fn World.all_rules(self) -> List<ModelRule> { [@rules.0, @rules.1, @rules.2] }

fn World.all_links(self) -> List<ModelLink> { @links.filter(link => link.from != link.to) }

fn World.all_events(self) -> List<ModelEvent> {
  @events + Id.all.filter_map(id => @cases[Int(id)].closed.map(day => ModelEvent {
    case: id,
    kind: :closed,
    day,
  }))
}

fn World.listed(self) -> List<Id> { Id.all.filter(id => @removed[Int(id)] is none) }

// The world before its cases were removed, after that, and then with its slips.
fn World.stages(self) -> List<World> {
  tidy = World { ..self, mistyped: [], bases: [none; 4] }
  [World { ..tidy, removed: [none; 4] }, tidy, World { ..self, mistyped: [] }, self]
}

fn World.series(self, id: Id) -> Text {
  @cases[Int(id)].filing.name.replace("both", "first;second")
    + if @mistyped.has(id) { ";typo" } else { "" }
}

fn World.basis(self, id: Id) -> Text {
  some((basis, day)) = @bases[Int(id)] else return "R"
  start = if basis == :year_end { stamp(day) / 10_000 * 10_000 + 1231 } else { stamp(day) }
  "\"{basis.rule}: 1 year from {written(start)}, {basis.origin}\""
}

fn World.register(self) -> Register {
  var text = copy Register().text, number = 0
  for id in Id.all {
    day = @removed[Int(id)] else continue
    number += 1
    text += "{number},{id.name},,{@series(id)},destroy,{written(stamp(day))},2024-01-01,Ann,{@basis(id)}\n"
  }

  Register.parse(text)
}

fn World.files(self) -> intake.Files {
  var files = intake.Files {
    schedule: "rule,series,starts,period,action\n",
    cases: "case,series,title\n",
    events: "case,event,date\n",
    links: "case,link,other\n",
    holds: "hold,case,placed,released,reason\n",
  }

  for number, rule in @all_rules() {
    series = if rule.is_first { "first" } else { "second" }
    action = if rule.is_transfer { "transfer" } else { "destroy" }
    scope = if rule.is_lent { "_with_references" } else { "" }
    files.schedule += "R{number},{series},{rule.starts.name},{rule.years} years,{action}{scope}\n"
  }

  for id in @listed() { files.cases += "{id.name},{@series(id)},\n" }

  for event in @all_events() {
    files.events += "{event.case.name},{event.kind.name},{written(stamp(event.day))}\n"
  }

  if @undated is some(event) {
    files.events += "{event.case.name},{event.kind.name},{event.date.cell}\n"
  }

  for link in @all_links() {
    files.links += "{link.from.name},{if link.is_appeal { "appealed_in" } else { "relies_on" }},{link.to.name}\n"
  }

  for number, hold in @holds {
    files.holds += "H{number},{hold.case.name},2000-01-01,{hold.released.map(day => written(stamp(day))) else ""},\n"
  }

  files
}

// The last such event, or 0 if there is none.
fn World.last(self, id: Id, kind: Kind) -> Int {
  @all_events()
      .filter(event => event.case == id and event.kind == kind)
      .map(event => stamp(event.day))
      .max()
    else 0
}

// Whether a removed case's entry tells of a later closure than any that is left.
fn World.has_lost_closure(self, id: Id) -> Bool {
  if @listed().has(id) { return false }
  some((basis, day)) = @bases[Int(id)] else return false
  match basis {
    :closure | :again => @last(id, :closed) < stamp(day)
    :year_end => @last(id, :closed) / 10_000 < stamp(day) / 10_000
    :appeal | :no_appeal | :borrowed => false
  }
}

fn World.is_closed(self, id: Id) -> Bool {
  @undated?.case != id and @last(id, :closed) > @last(id, :reopened) and not @has_lost_closure(id)
}

fn World.is_open(self, id: Id, today: Int) -> Bool {
  if @is_closed(id) { return @last(id, :closed) > today }
  kept_until = @removed[Int(id)] else return true
  @undated?.case == id or @last(id, :reopened) >= stamp(kept_until)
}

fn World.is_held(self, id: Id, today: Int) -> Bool {
  @holds.any(hold => {
    is_released = hold.released is some(day) and stamp(day) < today
    not is_released and @would_protect(hold.case, id)
  })
}

// The other cases that reach this one, in the order of cases.csv and then of the register.
fn World.reaching(self, id: Id) -> List<Id> {
  in_order = @listed() + Id.all.filter(other => not @listed().has(other))
  in_order.filter(other => other != id and @would_protect(other, id))
}

fn World.would_protect(self, holder: Id, id: Id) -> Bool {
  var held = Set.of([holder])
  for _ in Id.all {
    for link in @all_links() {
      if held.has(link.from) { _ = held.add(link.to) }
      if held.has(link.to) and link.is_appeal { _ = held.add(link.from) }
    }
  }

  held.has(id)
}

fn World.end_of_appeals(self, id: Id) -> Int? {
  var appeals = Set<Id>()
  for _ in Id.all {
    for link in @all_links() {
      if link.is_appeal and (link.from == id or appeals.has(link.from)) { _ = appeals.add(link.to) }
    }
  }

  if not appeals.all(appeal => @is_closed(appeal)) { return none }
  var ends = appeals.map(appeal => @last(appeal, :closed))
  if @last(id, :no_appeal) > @last(id, :reopened) { ends.push(@last(id, :no_appeal)) }
  max(try ends.max(), @last(id, :closed))
}

// A rule's period for one case, with its name in a folder's row. It has no end until it starts.
data ModelPeriod { name: Text, rule: ModelRule, end: Int? }

fn World.is_filed(self, id: Id, is_first: Bool) -> Bool {
  @cases[Int(id)].filing != (if is_first { Filing.second } else { Filing.first })
}

fn World.start(self, id: Id, starts: Starts) -> Int? {
  if not @is_closed(id) { return none }
  match starts {
    :closure => @last(id, :closed)
    :year_end => @last(id, :closed) / 10_000 * 10_000 + 1231
    :appeal_end => @end_of_appeals(id)
  }
}

fn World.own_periods(self, id: Id) -> List<ModelPeriod> {
  var periods = List<ModelPeriod>()
  for number, rule in @all_rules() {
    if not @is_filed(id, rule.is_first) { continue }
    end = @start(id, rule.starts).map(start => start + rule.years * 10_000)
    periods.push(ModelPeriod { name: "R{number}", rule, end })
  }

  periods
}

fn World.lent_periods(self, id: Id) -> List<ModelPeriod> {
  @own_periods(id)
    .filter(period => period.rule.is_lent)
    .map(period => ModelPeriod { ..period, name: "{period.name} of {id.name}" })
}

fn World.borrowed_periods(self, id: Id) -> List<ModelPeriod> {
  @reaching(id).flat_map(lender => @lent_periods(lender))
}

// The first of the case's series that has no rule.
fn World.lacking(self, id: Id) -> Text? {
  scheduled = @all_rules().map(rule => if rule.is_first { "first" } else { "second" })
  @series(id).split(';').first_where(name => not scheduled.has(name)).map(name => copy name)
}

// Whether the folder is kept with no date, whatever other cases need or lend.
fn World.is_kept_undated(self, id: Id, today: Int) -> Bool {
  @is_held(id, today)
    or @is_open(id, today)
    or @lacking(id) is not none
    or @own_periods(id).any(period => period.end is none)
}

// The preview's row after its first cell, with "…" for any words that the model leaves open.
fn World.expected(self, id: Id, today: Int) -> Text {
  if @is_kept_undated(id, today) { return "keep - …" }

  periods = @own_periods(id) + @borrowed_periods(id)
  var latest = copy periods[0]
  for period in periods {
    end = period.end else return "keep - {period.name} hasn't started"
    if end > (latest.end else 0) { latest = period }
  }

  var why = "{latest.name}: {latest.rule.years} year…", action = "destroy"
  if periods.first_where(period => period.rule.is_transfer) is some(period) {
    action = "transfer"
    if not latest.rule.is_transfer { why += "; {period.name} requires transfer" }
  }

  end = latest.end else panic("every period has started")
  if end >= today { return "keep {written(end)} {why}; then {action}" }
  if @reaching(id).first_where(other => @is_open(other, today)) is some(other) {
    return "keep - open case {other.name} relies on it"
  }

  for other in @reaching(id) {
    series = @lacking(other) else continue
    return "keep - the schedule has no rule for the series \"{series}\" of {other.name}"
  }

  "{action} {written(end)} {why}"
}

// The words that are left open can't hide a clause, or another case's reason.
fn fits(row: Str, pattern: Str) -> Bool {
  (start, some(end)) = pattern.cut_text("…") else return row == pattern
  words = row.strip_prefix(start)?.strip_suffix(end) else return false
  not [";", "open case", "hasn't started", "\" of "].any(part => words.contains(part))
}

const days = [20200630, 20210101, 20221231, 20230630, 20240101, 20300101]

fn expect_agreement(world: World) {
  register = world.register()
  office = intake.parse(world.files(), register)
  for today in days {
    lines = table_of(Review(office, date(written(today))), register)
    expect lines.lines().size == world.listed().size + 3
    for at, id in world.listed() {
      row = lines.lines()[at + 1].words().list().join(" ")
      expect fits(row, "{id.name} {world.expected(id, today)}")
    }
  }
}

test "the preview agrees with a plain model" (world: World) {
  for stage in world.stages() { expect_agreement(stage) }
}

// A world with more links, in which few folders are kept for their own sake.
data LinkedWorld {
  rules: (ModelRule, ModelRule, ModelRule),
  cases: [(Bool, Day); 4],
  reopened: Id?,
  links: [(Id, Id); 4],
  appeal: (Id, Id),
  removed: Removals,
  mistyped: Few<Id>,
  bases: Bases,
}

fn LinkedWorld.case(self, at: Int) -> ModelCase {
  (is_first, closed) = @cases[at]
  ModelCase { filing: if is_first { :first } else { :second }, closed }
}

fn LinkedWorld.world(self) -> World {
  World {
    rules: (
      ModelRule { ..@rules.0, is_first: true },
      ModelRule { ..@rules.1, is_first: false, starts: :closure },
      @rules.2,
    ),
    cases: [@case(0), @case(1), @case(2), @case(3)],
    events: if @reopened is some(case) {
      [ModelEvent { case, kind: :reopened, day: 11 }]
    } else {
      []
    },
    undated: none,
    links: @links.map(((from, to)) => ModelLink { from, to, is_appeal: false })
      + [ModelLink { from: @appeal.0, to: @appeal.1, is_appeal: true }],
    holds: [],
    removed: @removed,
    mistyped: @mistyped,
    bases: @bases,
  }
}

test "the preview agrees with the model where many cases are linked" (linked: LinkedWorld) {
  for stage in linked.world().stages() { expect_agreement(stage) }
}

fn World.blocks(self, blocker: Id, id: Id, today: Int) -> Bool {
  (@is_open(blocker, today)
      or @lacking(blocker) is not none
      or @lent_periods(blocker).any(period => period.end is none))
    and @listed().has(blocker)
    and @listed().has(id)
    and @reaching(id).has(blocker)
    and not @is_kept_undated(id, today)
    and @own_periods(id).all(period => period.end is some(end) and end < today)
}

fn expect_blockers(world: World) {
  register = world.register()
  office = intake.parse(world.files(), register)
  for today in days {
    review = Review(office, date(written(today)))
    reasons = table_of(review, register)
      .lines()[1..=world.listed().size]
      .map(row => row.words().list()[3..].join(" "))
    var expected = ["Case Folders Why"].map(line => copy line)
    for count in reverse 1..4 {
      for at, blocker in world.listed() {
        if Id.all.count(id => world.blocks(blocker, id, today)) == count {
          expected.push("{blocker.name} {count} {reasons[at]}")
        }
      }
    }

    total = Id.all.count(id => Id.all.any(blocker => world.blocks(blocker, id, today)))
    expect blockers.table_of(review, register)
        .lines()
        .map(line => line.words().list().join(" "))
        .join("\n")
      == "{expected.join("\n")}\n\nOn {written(today)}: {total} folder{if total == 1 { "" } else { "s" }} blocked."
  }
}

test "the blockers agree with the model" (world: World, linked: LinkedWorld) {
  for stage in world.stages() + linked.world().stages() { expect_blockers(stage) }
}

fn World.has_link(self, from: Str, to: Str) -> Bool {
  @all_links().any(link => {
    ends = (link.from.name, link.to.name)
    ends == (from, to) or (link.is_appeal and ends == (to, from))
  })
}

fn World.expect_chain(self, from: Str, lines: [Str], to: Id) {
  var reached = from
  for line in lines {
    next = line.last_bytes(1)
    expect line.trim() == "{reached} relies on {next}" and @has_link(reached, next)
    reached = next
  }

  expect reached == to.name
}

fn expect_holds_explained(world: World) {
  today = 20210101
  review = Review(intake.parse(world.files(), world.register()), date(written(today)))
  for id in world.listed() {
    var expected = List<Text>(), shown = List<Text>()
    for number, hold in world.holds {
      alone = World { ..world, holds: [hold] }
      if alone.is_held(id, today) { expected.push("H{number} on {hold.case.name}") }
    }

    text =
      explanation.of_case(review, world.register(), Set(), review.office.cases[CaseId(id.name)])
    for section in text.split_text("  Hold\n").list()[1..] {
      heading = section.cut(',').0.trim()
      shown.push(heading)
      world.expect_chain(heading.last_bytes(1), section.lines()[1..], id)
    }

    expect shown == expected
  }
}

test "an explanation has each hold that protects its case, and links that lead from it" (
  world: World,
) {
  for stage in world.stages() { expect_holds_explained(stage) }
}

fn expect_reach_explained(world: World) {
  today = 20230630
  review = Review(intake.parse(world.files(), world.register()), date(written(today)))
  for id in world.listed() {
    text =
      explanation.of_case(review, world.register(), Set(), review.office.cases[CaseId(id.name)])
    var borrowed = List<Text>(), open = List<Text>(), unscheduled = List<Text>()
    for section in text.replace("\n    ", "\t").lines() {
      lines = section.trim().split('\t').list()
      if lines[0].strip_prefix("Borrowed from ") is some(lender) {
        periods = lines.filter(line => line.contains("):"))
        borrowed.append(periods.map(line => copy line.cut('(').0.trim()))
        world.expect_chain(lender, lines[1 + periods.size..], id)
      } else if lines[0].strip_prefix("Needed by open case ") is some(other) {
        open.push(other)
        world.expect_chain(other, lines[1..], id)
      } else if lines[0].strip_prefix("Needed by ") is some(heading) {
        unscheduled.push(heading)
        world.expect_chain(heading.first_bytes(1), lines[1..], id)
      }
    }

    expect borrowed == world.borrowed_periods(id).map(period => period.name)
    expect open == world.reaching(id)
      .filter(other => world.is_open(other, today))
      .map(other => copy other.name)
    expect unscheduled == world.reaching(id).filter_map(other => {
      "{other.name}, whose series \"{try world.lacking(other)}\" has no rule"
    })
  }
}

test "an explanation has each borrowed period and each case that needs it, and links from them" (
  linked: LinkedWorld,
) {
  for stage in linked.world().stages() { expect_reach_explained(stage) }
}
