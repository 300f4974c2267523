// What's on the checking list stays there as more incidents are added.
part of rules

pub proof fn stays_listed(
  docket: Docket,
  section: Section,
  at: Int,
  earlier: [Incident],
  later: [Incident],
) {
  require includes(later, earlier)
  claim if is_listed(docket, section, at, earlier) { is_listed(docket, section, at, later) }
}

pub proof fn gaps_stay_listed(
  docket: Docket,
  section: Section,
  outcomes: [Outcome],
  earlier: [Incident],
  later: [Incident],
) {
  require includes(later, earlier), lists_gaps(docket, section, outcomes, earlier)
  claim lists_gaps(docket, section, outcomes, later)
}

pub proof fn incident_lists_its_fields(
  docket: Docket,
  section: Section,
  difference: Difference,
  open: [Incident],
) {
  claim every incident in open {
    if is_incident_for(docket, section, difference, incident) {
      every at in difference.start..difference.end { is_listed(docket, section, at, open) }
    }
  }
}

pub spec fn cover_disagreements(found: [Difference], section: Section) -> Bool {
  every at in 0..section.fields.size {
    is_agreed(section, at) or any difference in found { difference.start <= at < difference.end }
  }
}

pub proof fn unsettled_differences_are_enough(
  docket: Docket,
  section: Section,
  outcomes: [Outcome],
  open: [Incident],
) {
  require outcomes.size == section.fields.size
  require every at, outcome in outcomes { outcome.answer is not none or not is_agreed(section, at) }
  require cover_disagreements(differences_in(section), section)
  require lists_differences(docket, section, differences_in(section), outcomes, open)
  claim lists_gaps(docket, section, outcomes, open)

  prove every difference in differences_in(section) {
    every at, outcome in outcomes {
      if difference.start <= at < difference.end and outcome.answer is none {
        is_listed(docket, section, at, open)
      }
    }
  } by {
    incident_lists_its_fields(docket, section, difference, open)
  }
}

// Whether these members and incidents account for the rows that `links` name, and for no others.
pub spec fn covers(roster: Roster, links: [Link], members: [Member], open: [Incident]) -> Bool {
  opaque
  are_members(roster, members) and lists_gaps_in(roster, members, open) and every clerk: Clerk {
    every at: Size {
      named = links.count(link => link.position(clerk) == at)
      (named != 0 or uses(members, clerk, at) == 0)
        and (named != 1
          or at >= roster.size(clerk)
          or accounts_for_row(roster, clerk, at, members, open))
    }
  }
}

proof fn members_stay_listed(
  roster: Roster,
  members: [Member],
  earlier: [Incident],
  later: [Incident],
) {
  require includes(later, earlier), lists_gaps_in(roster, members, earlier)
  claim lists_gaps_in(roster, members, later)
}

proof fn row_stays_accounted(
  roster: Roster,
  members: [Member],
  earlier: [Incident],
  later: [Incident],
) {
  require includes(later, earlier)
  claim every clerk: Clerk {
    every at: Size {
      if at < roster.size(clerk) and accounts_for_row(roster, clerk, at, members, earlier) {
        accounts_for_row(roster, clerk, at, members, later)
      }
    }
  }
}

pub proof fn covers_more(
  roster: Roster,
  links: [Link],
  members: [Member],
  earlier: [Incident],
  link: Link,
  added: [Member],
  later: [Incident],
) {
  require covers(roster, links, members, earlier),
    covers(roster, [link], added, later),
    includes(later, earlier)
  claim covers(roster, links + [link], members + added, later)

  members_stay_listed(roster, members, earlier, later)
  row_stays_accounted(roster, members, earlier, later)
}

pub proof fn covers_all(roster: Roster, links: [Link], members: [Member], open: [Incident]) {
  require covers(roster, links, members, open),
    matching.use_each_once(links, roster.first.size, roster.second.size)
  claim are_members(roster, members), accounts_for_rows(roster, members, open)
}

pub proof fn covers_halves(roster: Roster, link: Link, members: [Member], open: [Incident]) {
  require covers(roster, link.halves(), members, open)
  claim covers(roster, [link], members, open)
}

// Whether each of the section's fields has its line somewhere among these.
pub spec fn has_lines(docket: Docket, section: Section, lines: [Line]) -> Bool {
  every at in 0..section.fields.size {
    any line in lines { dockets.is_field_line(docket, section, at, line) }
  }
}

pub proof fn rows_stay_accounted(
  roster: Roster,
  members: [Member],
  earlier: [Incident],
  later: [Incident],
) {
  require includes(later, earlier), accounts_for_rows(roster, members, earlier)
  claim accounts_for_rows(roster, members, later)

  members_stay_listed(roster, members, earlier, later)
  row_stays_accounted(roster, members, earlier, later)
}

pub proof fn stays_accounted_for(inputs: Inputs, earlier: Paper, later: Paper) {
  require is_accounted_for(inputs, earlier), earlier.is_identified
  require is_held_back(earlier, later)
  claim is_accounted_for(inputs, later)

  known = evidence(inputs, earlier.link)
  prove is_faithful(inputs, earlier) and lists_gaps_of(known, earlier, earlier.open)
  stays_listed(known.docket, known.identity, papers.bundle_at, earlier.open, later.open)
  gaps_stay_listed(known.docket, known.questions, earlier.answers, earlier.open, later.open)
  rows_stay_accounted(known.roster, earlier.household.rows, earlier.open, later.open)
  prove is_faithful(inputs, later)
}

pub spec fn is_held_back(earlier: Paper, later: Paper) -> Bool {
  identical(later, Paper { ..earlier, is_identified: false, open: later.open })
    and includes(later.open, earlier.open)
    and any incident in later.open { incident.lines.has(later.number_line) }
}

pub proof fn are_two_outcomes(docket: Docket, section: Section, a: Outcome, b: Outcome) {
  claim if section.fields.size == 2
      and is_outcome(docket, section, 0, a.answer)
      and is_outcome(docket, section, 1, b.answer) {
    are_outcomes(docket, section, [a, b])
  }
}

pub proof fn faultless_is_possible(docket: Docket, section: Section, outcomes: [Outcome]) {
  claim has_fault(docket, section, outcomes, []) or are_possible(docket, section, outcomes)
}

// Whatever the skips, an age of 340 can't end up in a complete form unless a supervisor has seen
// it.
pub proof fn complete_is_possible(inputs: Inputs, before: Paper, after: Paper) {
  require is_validated(inputs, before, after), after.is_identified, after.open.is_empty()
  claim has_possible_values(evidence(inputs, after.link), after)

  known = evidence(inputs, after.link)
  prove before.open == []
  faultless_is_possible(known.docket, known.questions, after.answers)
}
