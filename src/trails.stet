// Chooses what a charge follows: its sender, its project or the shares.
part of owners

// A sender or a project takes the whole charge to a department. Otherwise the shares divide it.
type Trail = whole(basis: Basis, department: Text) | shares(start: Position)

fn trail_of(organization: Organization, charge: Charge) -> Trail {
  claim is_trail_of(organization, charge, result)

  chart = organization.chart
  sender = moves.locate(chart, organization.staff, charge.sender, charge.date)
  if sender is some(place) and chart.exists(place.department, charge.date) {
    return :whole(:sender, place.department)
  }

  project = moves.locate(chart, organization.projects, charge.project, charge.date)
  if project is some(place) and chart.exists(place.department, charge.date) {
    return :whole(:project, place.department)
  }

  // A trail that has gone cold is better evidence only than a bill to a department that wasn't
  // there.
  billed = Position { department: charge.department }
  if chart.exists(charge.department, charge.date) { return :shares(billed) }
  :shares(sender else project else billed)
}
