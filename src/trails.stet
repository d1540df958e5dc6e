// Chooses what a charge follows: its sender, its project or the shares.
part of owners

// `start` is the charge's owner, or else where the shares start from.
data Trail { basis: Basis, start: Position }

fn trail_of(organization: Organization, charge: Charge) -> Trail {
  claim is_trail_of(organization, charge, result)

  chart = organization.chart
  sender = moves.locate(chart, organization.staff, charge.sender, charge.date)
  if sender is some(start) and chart.exists(start.department, charge.date) {
    return Trail { basis: :sender, start }
  }

  project = moves.locate(chart, organization.projects, charge.project, charge.date)
  if project is some(start) and chart.exists(start.department, charge.date) {
    return Trail { basis: :project, start }
  }

  // A trail that has gone cold is better evidence only than a bill to a department that wasn't
  // there.
  billed = Position { department: charge.department }
  if chart.exists(charge.department, charge.date) { return Trail { basis: :shares, start: billed } }
  Trail { basis: :shares, start: sender else project else billed }
}
