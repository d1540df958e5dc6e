// Follows an amount, a person or a project through the chart's changes.
part of chart

// Somebody or something that's in a department, and that the changes after `since` have yet to
// reach. With no `since`, that's all of them.
pub data Position { department: Text, since: Date? = none }

pub spec fn Position.leads_to(self, changes: [Change], to: Text, day: Date) -> Bool {
  @since is some(since) and is_carried(changes, @department, since, to, day)
}

// Returns what each department holds of the amount on `day`. A department that has closed keeps
// what it held, so the caller has to ask which of them exist.
pub fn Chart.share_out(self, start: Position, amount: Money, day: Date) -> Map<Text, Money> {
  claim result.values().sum() == amount
  claim every _, part in result { money.has_sign_of(part, amount) }

  var held = Map<Text, Money>()
  held[start.department] = amount
  for on in @change_days(start, day) {
    invariant held.values().sum() == amount
    invariant every _, each_part in held { money.has_sign_of(each_part, amount) }

    // A new map, so that what a department gets today isn't caught by its own change today.
    var next = Map<Text, Money>()
    for department, part in held {
      invariant next.values().sum() + _rest.entry_list().sum(entry => entry.value) == amount
      invariant every _, each_part in next { money.has_sign_of(each_part, amount) }

      pass_on(department, part, @successors(department, on), edit next)
    }

    held = next
  }

  held
}

fn pass_on(department: Str, amount: Money, successors: [Share], edit held: Map<Text, Money>) {
  claim held.values().sum() == (old held).values().sum() + amount
  claim if amount >= 0 and (old held).values().all(part => part >= 0) {
    every _, part in held { part >= 0 }
  }

  claim if amount <= 0 and (old held).values().all(part => part <= 0) {
    every _, part in held { part <= 0 }
  }

  if successors.is_empty() {
    held.get_or_insert(department, 0) += amount
    return
  }

  parts = amount.split_by_weights(successors.map(share => share.percent.units))
    else panic("a split's shares add up to 100")
  prove every part in parts { money.has_sign_of(part, amount) }
  for at, part in parts { held.get_or_insert(successors[at].department, 0) += part }
}

// Follows a person or a project, which can't be divided. It stays with a department that carries
// on, and goes along to a sole successor. The trail ends just before any other split, or a closure.
pub fn Chart.follow(self, start: Position, day: Date) -> Position {
  claim if @exists(start.department, day) { result == start }
  claim every changes: List<Change>, to: Text {
    if @knows_handovers(changes) and start.leads_to(changes, to, day) and @exists(to, day) {
      result.department == to
    }
  }

  var position = start
  while not @exists(position.department, day) {
    invariant every changes: List<Change>, to: Text {
      if @knows_handovers(changes) and start.leads_to(changes, to, day) and @exists(to, day) {
        position.leads_to(changes, to, day)
      }
    }

    // So neither `break` is reached while a merger has yet to carry them on.
    prove every changes: List<Change>, to: Text {
      if @knows_handovers(changes) and position.leads_to(changes, to, day) and @exists(to, day) {
        @steps_toward(changes, position, to, day)
      }
    } by {
      trail_goes_on(self, changes, position, to, day)
    }

    step = @next_step(position.department, position.since) else break
    if step.on > day { break }
    if not @exists(position.department, step.on) {
      [successor] = step.successors else break
      position.department = successor.department
    }

    position.since = step.on
  }

  prove every changes: List<Change>, to: Text {
    if @knows_handovers(changes)
        and position.leads_to(changes, to, day)
        and @exists(position.department, day) {
      position.department == to
    }
  } by {
    trail_goes_on(self, changes, position, to, day)
  }

  position
}

// Returns, in order, the days up to `last` on which a change reaches `start` or its successors.
pub fn Chart.change_days(self, start: Position, last: Date) -> List<Date> {
  var reached = Set.of([start.department]), since = start.since, days = List<Date>()
  loop {
    next = reached.filter_map(department => @next_step(department, since)?.on).min() else break
    if next > last { break }
    for department in reached.keys() {
      for share in @successors(department, next) { reached.add(share.department) }
    }

    days.push(next)
    since = next
  }

  days
}

fn Chart.next_step(self, department: Str, since: Date?) -> read Step? {
  history = try @histories.get(department)
  history.steps.first_where(step => not (since is some(passed) and step.on <= passed))
}

// This is empty if the department closes that day, or doesn't change.
fn Chart.successors(self, department: Str, on: Date) -> [Share] {
  history = @histories.get(department) else return []
  step = history.steps.first_where(step => step.on == on) else return []
  step.successors
}
