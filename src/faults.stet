// Which of a section's answers the codebook rules out, by its allowed values and skip instructions.
// Throughout, none stands for an answer that isn't known.
import ./answers { Answer, Value }
import ./fields { Field }

// A skip's `cause` is the answer that led to it, as in "treats is 0".
pub type Fault = not_allowed(Value) | unanswered | not_skipped(cause: Text)

// A value that its field doesn't allow, a blank that had to be answered, or an answer to a question
// that was skipped.
pub spec fn is_ruled_out(section: [Field], given: [Answer?], at: Int) -> Bool {
  (some(field), some(some(answer))) = (section.get(at), given.get(at)) else return false
  match answer {
    :value(_) => not field.allows(answer) or is_surely_skipped(section, given, at)
    :blank => not field.may_be_blank and is_surely_asked(section, given, at)
    :refused => is_surely_skipped(section, given, at)
  }
}

spec fn is_surely_skipped(section: [Field], given: [Answer?], at: Int) -> Bool {
  decreases max(at, 0)

  any from in 0..at {
    skips_over(section, given, from, at) and is_surely_asked(section, given, from)
  }
}

spec fn is_surely_asked(section: [Field], given: [Answer?], at: Int) -> Bool {
  decreases max(at, 0)

  every from in 0..at {
    not may_skip_over(section, given, from, at) or is_surely_skipped(section, given, from)
  }
}

// Whether the answer at `from` is known and allowed, and has a skip that goes past `at`.
spec fn skips_over(section: [Field], given: [Answer?], from: Int, at: Int) -> Bool {
  (some(field), some(some(answer))) = (section.get(from), given.get(from)) else return false
  field.allows(answer) and field.skip_after(answer) is some(to) and at < to
}

spec fn may_skip_over(section: [Field], given: [Answer?], from: Int, at: Int) -> Bool {
  field = section.get(from) else return false
  if given.get(from) is some(some(answer)) and field.allows(answer) {
    return skips_over(section, given, from, at)
  }

  any skip in field.skips { at < skip.to }
}

// What's wrong with each answer, if anything.
pub fn of_section(section: [Field], given: [Answer?]) -> List<Fault?> {
  require given.size == section.size
  claim result.size == section.size
  claim every at, fault in result { (fault is not none) == is_ruled_out(section, given, at) }

  route = follow(section, given)
  List.filled_by(section.size, at => {
    answer = try given[at]
    match (route[at], answer) {
      (:skipped(_), :blank) => none
      (:skipped(by), _) => some(:not_skipped(cause(section[by], given[by])))
      (:asked, :blank) if not section[at].allows(answer) => some(:unanswered)
      (_, :value(value)) if not section[at].allows(answer) => some(:not_allowed(value))
      else => none
    }
  })
}

fn cause(field: Field, given: Answer?) -> Text {
  answer = given else panic("only a known answer surely skips")
  "{field.name} is {answer.shown()}"
}

// Whether the interviewer surely asked a field, or surely skipped it for the answer at `by`.
type Visit = asked | skipped(by: Size) | uncertain

spec fn is_route(section: [Field], given: [Answer?], route: [Visit]) -> Bool {
  every at, visit in route {
    (visit is :asked) == is_surely_asked(section, given, at)
      and (visit is :skipped(_)) == is_surely_skipped(section, given, at)
  }
}

// Follows the interviewer through the section.
fn follow(section: [Field], given: [Answer?]) -> List<Visit> {
  require given.size == section.size
  claim result.size == section.size and is_route(section, given, result)

  var route = List<Visit>(), skipped_until = 0, maybe_skipped_until = 0, by: Size = 0
  for at, field in section {
    invariant route.size == at and is_route(section, given, route)
    invariant every later in at..section.size {
      (later < skipped_until) == any from in 0..at {
        skips_over(section, given, from, later) and is_surely_asked(section, given, from)
      }
    }

    invariant every later in at..section.size {
      (later >= maybe_skipped_until) == every from in 0..at {
        not may_skip_over(section, given, from, later) or is_surely_skipped(section, given, from)
      }
    }

    if at < skipped_until {
      route.push(:skipped(by))
    } else if at < maybe_skipped_until {
      route.push(:uncertain)
      maybe_skipped_until = max(maybe_skipped_until, farthest_skip(field, given[at]))
    } else {
      route.push(:asked)
      maybe_skipped_until = farthest_skip(field, given[at])
      if given[at] is some(answer) and field.allows(answer) {
        skipped_until = maybe_skipped_until
        by = at
      }
    }
  }

  route
}

// The farthest that the interviewer may have skipped to from this field, or 0 if they didn't skip.
fn farthest_skip(field: Field, given: Answer?) -> Size {
  if given is some(answer) and field.allows(answer) { return field.skip_after(answer) else 0 }

  // With no usable answer here, any of this field's skips may have been taken.
  field.skips.max_by(skip => skip.to)?.to else 0
}
