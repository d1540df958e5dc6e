// Ties the steps in a chart to the changes that it was made from.
part of chart

spec fn Step.makes(self, handover: Handover) -> Bool {
  @on == handover.on and @successors.size == 1 and @successors[0].department == handover.to
}

spec fn History.has_step(self, handover: Handover) -> Bool {
  @ended is some(ended) and ended <= handover.on and any step in @steps { step.makes(handover) }
}

spec fn Chart.has_step(self, name: Text, handover: Handover) -> Bool {
  @histories.get(name) is some(history) and history.has_step(handover)
}

spec fn Chart.has_recorded(self, change: Change) -> Bool {
  every name: Text, handover: Handover {
    if is_handover(change, name, handover) { @has_step(name, handover) }
  }
}

spec fn Chart.lists(self, name: Text, step: Step) -> Bool {
  @histories.get(name) is some(history) and history.steps.has(step)
}

// Says that the change splits or ends the department `name`, and makes any handover that this does.
spec fn Step.comes_from(self, change: Change, name: Text) -> Bool {
  is_split = change is :split(split) and split.from == name and split.on == @on
  (is_split or has_ended(change, name, @on))
    and if @successors is [heir] and heir.department != name {
      is_handover(change, name, Handover { on: @on, to: heir.department })
    }
}

spec fn Chart.has_only_steps_of(self, changes: [Change]) -> Bool {
  every name: Text, step: Step {
    if @lists(name, step) {
      any change in changes { step.comes_from(change, name) }
    }
  }
}

spec fn History.is_sorted(self) -> Bool {
  every j in 0..@steps.size {
    every i in 0..j { @steps[i].on <= @steps[j].on }
  }
}

// Says that there's at most one step a day, and none before the opening or after the end.
spec fn History.is_in_order(self) -> Bool {
  is_within = every step in @steps {
    not (@opened is some(opened) and step.on < opened)
      and not (@ended is some(ended) and ended < step.on)
  }

  is_within and every j in 0..@steps.size {
    every i in 0..j { @steps[i].on < @steps[j].on }
  }
}

// Says that the chart has a step for each handover in `changes`, that each of its steps comes from
// one of them, and that each department's steps are in order.
pub spec fn Chart.is_made_from(self, changes: [Change]) -> Bool {
  opaque

  changes.all(change => @has_recorded(change))
    and @has_only_steps_of(changes)
    and every _, history in @histories { history.is_in_order() }
}

// Says that mergers lead from `name` to `last` by `day`, and to no other department that exists
// then.
pub spec fn Chart.is_end_of_trail(self, name: Text, last: Text, day: Date) -> Bool {
  every changes: List<Change> {
    if @is_made_from(changes) {
      is_carried(changes, name, none, last, day) and every to: Text {
        if is_carried(changes, name, none, to, day) and @exists(to, day) { to == last }
      }
    }
  }
}

pub proof fn change_is_split_or_end(chart: Chart, changes: [Change], name: Text, day: Date) {
  require chart.is_made_from(changes)
  claim if chart.has_change(Position { department: name }, day) {
    has_split(changes, name, day) or any change in changes { has_ended(change, name, day) }
  }
}

// Until a department hands over, its next step is a spin-off or else that handover.
proof fn next_step_leads_on(
  chart: Chart,
  changes: [Change],
  name: Text,
  since: Date?,
  handover: Handover,
) {
  require chart.is_made_from(changes) and is_after(handover.on, since)
  require changes.any(change => is_handover(change, name, handover))
  claim every day: Date {
    if handover.on <= day { not chart.exists(name, day) }
  }

  claim chart.next_step(name, since) is some(step)
    and is_after(step.on, since)
    and step.on <= handover.on
    and if chart.exists(name, step.on) { step.on < handover.on } else { step.makes(handover) }

  prove chart.has_step(name, handover)
  prove chart.histories[name].is_in_order()
}

spec fn Chart.steps_toward(
  self,
  changes: [Change],
  position: Position,
  to: Text,
  day: Date,
) -> Bool {
  name = position.department
  step = @next_step(name, position.since) else return false
  if step.on > day { return false }
  if @exists(name, step.on) { return is_carried(changes, name, step.on, to, day) }
  step.successors.size == 1 and is_carried(changes, step.successors[0].department, step.on, to, day)
}

// Someone whom the mergers have yet to carry to `to` is in a department that has ended, and the
// next step keeps them on their way.
proof fn trail_goes_on(chart: Chart, changes: [Change], position: Position, to: Text, day: Date) {
  require chart.is_made_from(changes) and position.leads_to(changes, to, day)
  claim position.department == to
    or (not chart.exists(position.department, day)
      and chart.steps_toward(changes, position, to, day))

  name = position.department
  since = position.since
  prove every next: Handover {
    if is_after(next.on, since)
        and next.on <= day
        and changes.any(change => is_handover(change, name, next))
        and is_carried(changes, next.to, next.on, to, day) {
      not chart.exists(name, day) and chart.steps_toward(changes, position, to, day)
    }
  } by {
    next_step_leads_on(chart, changes, name, since, next)
  }
}

// Whoever takes their department's next step is still on the trail that the changes lay down.
proof fn step_is_on_trail(
  chart: Chart,
  changes: [Change],
  position: Position,
  step: Step,
  next: Text,
  to: Text,
  day: Date,
) {
  require chart.is_made_from(changes) and chart.lists(position.department, step)
  require is_after(step.on, position.since) and step.on <= day
  require next == position.department or step.makes(Handover { on: step.on, to: next })
  require is_carried(changes, next, step.on, to, day)
  claim position.leads_to(changes, to, day)
}
