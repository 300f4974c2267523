// What's on the checking list stays there as more incidents are added.
part of rules

pub proof fn stays_listed(
  docket: Docket,
  section: Section,
  at: Int,
  earlier: [Incident],
  later: [Incident],
) {
  require includes(later, earlier)
  claim if is_listed(docket, section, at, earlier) { is_listed(docket, section, at, later) }
}

pub proof fn gaps_stay_listed(
  docket: Docket,
  section: Section,
  outcomes: [Outcome],
  earlier: [Incident],
  later: [Incident],
) {
  require includes(later, earlier), lists_gaps(docket, section, outcomes, earlier)
  claim lists_gaps(docket, section, outcomes, later)
}

pub proof fn incident_lists_its_fields(
  docket: Docket,
  section: Section,
  difference: Difference,
  open: [Incident],
) {
  claim every incident in open {
    if is_incident_for(docket, section, difference, incident) {
      every at in difference.start..difference.end { is_listed(docket, section, at, open) }
    }
  } by {
    prove every at in difference.start..difference.end {
      if is_incident_for(docket, section, difference, incident) {
        dockets.is_field_line(
          docket,
          section,
          at,
          incident.lines[at - difference.start + if difference.run is none { 0 } else { 1 }],
        )
      }
    }
  }
}

pub spec fn cover_disagreements(found: [Difference], section: Section) -> Bool {
  every at in 0..section.fields.size {
    is_agreed(section, at) or any difference in found { difference.start <= at < difference.end }
  }
}

pub proof fn unsettled_differences_are_enough(
  docket: Docket,
  section: Section,
  outcomes: [Outcome],
  open: [Incident],
) {
  require outcomes.size == section.fields.size
  require every at, outcome in outcomes { outcome.answer is not none or not is_agreed(section, at) }
  require cover_disagreements(differences_in(section), section)
  require lists_differences(docket, section, differences_in(section), outcomes, open)
  claim lists_gaps(docket, section, outcomes, open)

  prove every difference in differences_in(section) {
    every at, outcome in outcomes {
      if difference.start <= at < difference.end and outcome.answer is none {
        is_listed(docket, section, at, open)
      }
    }
  } by {
    incident_lists_its_fields(docket, section, difference, open)
  }
}
