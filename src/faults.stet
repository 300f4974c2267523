// Which of a section's answers the codebook rules out, by its allowed values and skip instructions.
// Throughout, none stands for an answer that isn't known.
import ./answers { Answer, Value }
import ./fields { Field }

// A skip's `cause` is the answer that led to it, as in "treats is 0".
pub type Fault = not_allowed(Value) | unanswered | not_skipped(cause: Text)

// What's wrong with each answer, if anything.
pub fn of_section(section: [Field], given: [Answer?]) -> List<Fault?> {
  require given.size == section.size

  route = follow(section, given)
  List.filled_by(section.size, at => {
    answer = try given[at]
    match (route[at], answer) {
      (:skipped(_), :blank) => none
      (:skipped(by), _) => some(:not_skipped(cause(section[by], given[by])))
      (:asked, :blank) if not section[at].allows(answer) => some(:unanswered)
      (_, :value(value)) if not section[at].allows(answer) => some(:not_allowed(value))
      else => none
    }
  })
}

fn cause(field: Field, given: Answer?) -> Text {
  answer = given else panic("only a known answer surely skips")
  "{field.name} is {answer.shown()}"
}

// Whether the interviewer surely asked a field, or surely skipped it for the answer at `by`.
type Visit = asked | skipped(by: Size) | uncertain

// Follows the interviewer through the section.
fn follow(section: [Field], given: [Answer?]) -> List<Visit> {
  var route = List<Visit>(), skipped_until = 0, maybe_skipped_until = 0, by: Size = 0
  for at, field in section {
    if at < skipped_until {
      route.push(:skipped(by))
    } else if at < maybe_skipped_until {
      route.push(:uncertain)
      maybe_skipped_until = max(maybe_skipped_until, farthest_skip(field, given[at]))
    } else {
      route.push(:asked)
      maybe_skipped_until = farthest_skip(field, given[at])
      if given[at] is some(answer) and field.allows(answer) {
        skipped_until = maybe_skipped_until
        by = at
      }
    }
  }

  route
}

// The farthest that the interviewer may have skipped to from this field, or 0 if they didn't skip.
fn farthest_skip(field: Field, given: Answer?) -> Size {
  if given is some(answer) and field.allows(answer) { return field.skip_after(answer) else 0 }

  // With no usable answer here, any of this field's skips may have been taken.
  field.skips.max_by(skip => skip.to)?.to else 0
}
