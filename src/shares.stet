// Follows an amount, a person or a project through the chart's changes.
part of chart

// Somebody or something that's in a department, and that the changes after `since` have yet to
// reach. With no `since`, that's all of them.
pub data Position { department: Text, since: Date? = none }

pub spec fn Position.leads_to(self, changes: [Change], to: Text, day: Date) -> Bool {
  is_carried(changes, @department, @since, to, day)
}

// An amount on its way through the changes. A part is `waiting` under the day of its department's
// next change, and is `held` once there are no more.
type Flow { waiting: SortedMap<(Date, Text), Money>, held: Map<Text, Money> }
  claim @waiting.is_valid()

spec fn Flow.total(self) -> Money {
  @waiting.entries().sum(entry => entry.value) + @held.values().sum()
}

spec fn Flow.has_sign_of(self, whole: Money) -> Bool {
  @waiting.entries().all(entry => money.has_sign_of(entry.value, whole))
    and every _, part in @held { money.has_sign_of(part, whole) }
}

// The tally of each split that an amount has reached, by its day and department.
pub type Tallies = Map<(Date, Text), Tally>

// Returns what each department holds of the amount on `day`. A department that has closed keeps
// what it held, so the caller has to ask which of them exist. Those that hold nothing are left out.
pub fn Chart.share_out(
  self,
  start: Position,
  amount: Money,
  day: Date,
  edit tallies: Tallies,
) -> Map<Text, Money> {
  claim result.values().sum() == amount
  claim every _, part in result { money.has_sign_of(part, amount) }
  claim if not @has_change(start, day) {
    every name: Text {
      (result.get(name) else 0) == if name == start.department { amount } else { 0 }
    }
  }

  var flow = Flow { waiting: SortedMap.new(), held: Map() }
  @hand_to(edit flow, start.department, start.since, amount, day)

  // Earliest first, so that all of a department's parts are added up before it divides them.
  while flow.waiting.pop_first() is some(due) {
    invariant flow.total() == amount and flow.has_sign_of(amount)
    invariant @has_change(start, day)
      or (flow.waiting.entries().size == 0 and every name: Text {
        (flow.held.get(name) else 0) == if name == start.department { amount } else { 0 }
      })

    (on, department) = due.key
    successors = @successors(department, on)
    if successors.is_empty() {
      flow.held.get_or_insert(department, 0) += due.value
      continue
    }

    if successors is [successor] {
      @hand_to(edit flow, successor.department, on, due.value, day)
      continue
    }

    edit tally = tallies.get_or_insert_by(
      due.key,
      () => Tally.new(successors.map(share => share.percent.units)),
    )
    parts = tally.divide(due.value)
    for at, part in parts {
      invariant flow.total() + parts[at..].sum() == amount and flow.has_sign_of(amount)

      @hand_to(edit flow, successors[at].department, on, part, day)
    }
  }

  flow.held
}

// What a department gets on the day `since` isn't caught by its own change that day.
fn Chart.hand_to(self, edit flow: Flow, department: Str, since: Date?, part: Money, day: Date) {
  claim flow.total() == (old flow).total() + part
  claim every whole: Money {
    if (old flow).has_sign_of(whole) and money.has_sign_of(part, whole) { flow.has_sign_of(whole) }
  }

  if part == 0 { return }
  if @next_step(department, since) is some(step) and step.on <= day {
    key = (step.on, Text(department))
    _ = flow.waiting.put(key, (flow.waiting.get(key) else 0) + part)
  } else {
    flow.held.get_or_insert(department, 0) += part
  }
}

// Follows a person, a project or the default owner, which can't be divided. It stays with a
// department that carries on, and goes along to a sole successor. The trail ends just before any
// other split, or a closure.
pub fn Chart.follow(self, start: Position, day: Date) -> Position {
  claim if @exists(start.department, day) { result == start }
  claim every changes: List<Change>, to: Text {
    if @is_made_from(changes) and start.leads_to(changes, to, day) and @exists(to, day) {
      result.department == to
    }
  }

  claim every changes: List<Change> {
    if @is_made_from(changes) { start.leads_to(changes, result.department, day) }
  }

  var position = start
  while not @exists(position.department, day) {
    invariant every changes: List<Change>, to: Text {
      if @is_made_from(changes) and position.leads_to(changes, to, day) {
        start.leads_to(changes, to, day)
      }
    }

    invariant every changes: List<Change>, to: Text {
      if @is_made_from(changes) and start.leads_to(changes, to, day) and @exists(to, day) {
        position.leads_to(changes, to, day)
      }
    }

    // So neither `break` is reached while a merger has yet to carry them on.
    prove every changes: List<Change>, to: Text {
      if @is_made_from(changes) and position.leads_to(changes, to, day) and @exists(to, day) {
        @steps_toward(changes, position, to, day)
      }
    } by {
      // Their department has ended, so its next step is a spin-off or that merger.
      trail_goes_on(self, changes, position, to, day)
    }

    step = @next_step(position.department, position.since) else break
    if step.on > day { break }
    spec before = position
    if not @exists(position.department, step.on) {
      [successor] = step.successors else break
      position.department = successor.department
    }

    position.since = step.on
    prove every changes: List<Change>, to: Text {
      if @is_made_from(changes) and position.leads_to(changes, to, day) {
        before.leads_to(changes, to, day)
      }
    } by {
      step_is_on_trail(self, changes, before, step, position.department, to, day)
    }
  }

  prove every changes: List<Change>, to: Text {
    if @is_made_from(changes)
        and position.leads_to(changes, to, day)
        and @exists(position.department, day) {
      position.department == to
    }
  } by {
    trail_goes_on(self, changes, position, to, day)
  }

  position
}

// Returns, in order, the days up to `last` on which a change reaches `start` or its successors.
pub fn Chart.change_days(self, start: Position, last: Date) -> List<Date> {
  var trails: List<Position> = [start], reached = Set<(Date, Text)>()
  while trails.pop() is some(position) {
    step = @next_step(position.department, position.since) else continue
    key = (step.on, position.department)
    if step.on > last or reached.has(key) { continue }
    reached.add(key)
    for share in step.successors {
      trails.push(Position { department: share.department, since: step.on })
    }
  }

  Set.of(reached.map(key => key.0)).keys().sorted()
}

// Says whether any change up to `last` reaches `start`.
pub fn Chart.has_change(self, start: Position, last: Date) -> Bool {
  @next_step(start.department, start.since) is some(step) and step.on <= last
}

fn Chart.next_step(self, department: Str, since: Date?) -> read Step? {
  history = try @histories.get(department)
  history.steps.first_where(step => not (since is some(passed) and step.on <= passed))
}

// This is empty if the department closes that day, or doesn't change.
fn Chart.successors(self, department: Str, on: Date) -> [Share] {
  history = @histories.get(department) else return []
  step = history.steps.first_where(step => step.on == on) else return []
  step.successors
}
