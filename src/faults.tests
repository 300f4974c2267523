import ./codebook

const overlapping_skips = """
  field,section,allowed,refused,skip
  a,form,0..2,9,0|refused -> c; 2 -> d
  b,form,0|1,9,0 -> end
  c,form,0|1|blank,9,blank -> end
  d,form,0|1,9
  """

fn questions() -> List<Field> { codebook.parse(overlapping_skips).questions }

// A question mark is an answer that isn't known.
fn read_answers(section: [Field], typed: [Str]) -> List<Answer?> {
  List.filled_by(section.size, at => if typed[at] == "?" {
    none
  } else {
    some(section[at].read(typed[at]).answer)
  })
}

fn outline(line: Str) -> Text {
  section = questions()
  of_section(section, read_answers(section, line.split(',').list()))
    .map(fault => match fault {
      none => Text("-")
      some(:not_allowed(value)) => "not {value}"
      some(:unanswered) => "blank"
      some(:not_skipped(cause)) => cause
    })
    .join(", ")
}

test outline {
  "1,1,0,9" => "-, -, -, -"
  "1,,7,7"  => "-, blank, not 7, not 7"
  "1,1,,"   => "-, -, -, -"
  "2,9,7,"  => "-, a is 2, a is 2, blank"
  "9,0,1,1" => "-, a is (refused), -, -"  // b was skipped, so its own skip doesn't count.
  "1,0,?,1" => "-, -, -, b is 0"
  "?,,,"    => "-, -, -, -"
  "?,0,1,1" => "-, -, -, -"  // b may have been skipped, so its own skip is uncertain.
  "7,7,1,"  => "not 7, not 7, -, -"
  ",1,1,"   => "blank, -, -, blank"  // Whichever way they went from a, they came to d.
}

// The fields that are asked on each way through the section, from `at` on. An answer that's unknown
// or not allowed may lead anywhere that its field can.
fn ways(section: [Field], given: [Answer?], at: Size) -> List<List<Size>> {
  if at == section.size { return [[]] }
  field = section[at]
  var next: List<Size> = [at + 1] + field.skips.map(skip => skip.to)
  if given[at] is some(answer) and field.allows(answer) {
    next = [field.skip_after(answer) else at + 1]
  }

  next.flat_map(to => ways(section, given, to).map(rest => rest + [at]))
}

test "an answer is only at fault if it's wrong on every way through the section" {
  section = questions()
  typed: List<Str> = ["?", "", "0", "1", "2", "9", "7"]
  for serial in 0..typed.size.pow(4) {
    given = read_answers(
      section,
      List.filled_by(4, at => typed[serial / typed.size.pow(at) % typed.size]),
    )
    for at, fault in of_section(section, given) {
      if fault is none { continue }
      answer = given[at] else panic("an unknown answer is at fault")
      expect ways(section, given, 0).all(asked => if asked.has(at) {
        not section[at].allows(answer)
      } else {
        answer is not :blank
      })
    }
  }
}
