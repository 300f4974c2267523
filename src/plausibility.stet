// Suggests which clerk is right, from the codebook's allowed values and skip instructions.
import ./answers { Answer }
import ./differences { Difference }
import ./entries { Clerk }
import ./faults
import ./fields { Cell, Field }

pub data Suggestion { clerk: Clerk, reason: Text }

data Problem { at: Size, text: Text }

const problems_shown = 3

// `known` has the section's settled answers. The others aren't taken as evidence for either clerk.
pub fn suggest(
  section: [Field],
  known: [Answer?],
  difference: Difference,
  first: [Cell],
  second: [Cell],
) -> Suggestion? {
  of_first = problems(section, with_entry(known, difference, first))
  of_second = problems(section, with_entry(known, difference, second))
  if of_first.size == of_second.size { return none }

  clerk: Clerk = if of_first.size < of_second.size { :first } else { :second }
  (fewer, more) = if clerk == :first { (of_first, of_second) } else { (of_second, of_first) }

  // One answer that is itself implausible isn't worth suggesting, even if the other is worse.
  if difference.run is none and fewer.any(problem => problem.at == difference.start) { return none }

  against = more.filter(problem => not fewer.has(problem)).map(problem => problem.text)
  var reason = "in the {clerk.other().name} entry, {against.first_items(problems_shown).join("; ")}"
  if against.size > problems_shown { reason += "; and {against.size - problems_shown} more" }
  Suggestion { clerk, reason }
}

fn with_entry(known: [Answer?], difference: Difference, cells: [Cell]) -> List<Answer?> {
  List.filled_by(known.size, at => if difference.start <= at < difference.end {
    some(cells[at].answer)
  } else {
    known[at]
  })
}

// None stands for an answer that isn't known.
fn problems(section: [Field], given: [Answer?]) -> List<Problem> {
  var found = List<Problem>()
  for at, fault in faults.of_section(section, given) {
    name = section[at].name
    text: Text = match fault else continue {
      :not_allowed(value) => "{name} can't be {value}"
      :unanswered => "{name} is blank though it was asked"
      :not_skipped(cause) => "{name} should be skipped because {cause}"
    }

    found.push(Problem { at, text })
  }

  found
}
