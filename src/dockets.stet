// The lines that one paper can have on the checking list, and the rulings that are written on them.
import ./check_codes
import ./entries { Entry }
import ./fields { Field }
import ./incidents { Line }
import ./rulings { Ruling, Rulings }
import ./sections { Section }

// A fingerprint is empty if that clerk didn't type the paper.
pub data Docket { rulings: read Rulings, fingerprints: (Str, Str) }

pub fn Docket.new(given: Rulings, first: read Entry?, second: read Entry?) -> Docket {
  Docket { rulings: given, fingerprints: (first?.fingerprint else "", second?.fingerprint else "") }
}

// `subject` is one field, or those of a run, or none for all of a row or a form.
pub fn Docket.check(self, row: Str, subject: [Field]) -> Text {
  names = subject.map(field => field.name[..])
  check_codes.code([@fingerprints.0, @fingerprints.1, row, check_codes.code(names)])
}

pub spec fn ruling_on(docket: Docket, row: Str, subject: [Field]) -> Ruling? {
  docket.rulings.by_check.get(docket.check(row, subject))
}

// Whether a ruling that's written on this line will be found for `subject` on a rerun.
pub spec fn is_line_on(docket: Docket, row: Str, subject: [Field], line: Line) -> Bool {
  line.row == row
    and line.check == docket.check(row, subject)
    and identical(line.ruling, ruling_on(docket, row, subject))
}

// Whether the line names this field, and shows what each clerk has there.
pub spec fn is_field_line(docket: Docket, section: Section, at: Int, line: Line) -> Bool {
  0 <= at < section.fields.size
    and is_line_on(docket, section.row, section.fields[at..at + 1], line)
    and line.field == section.fields[at].name
    and line.first == sections.shown(section.first, at)
    and line.second == sections.shown(section.second, at)
}

// Whether these are the lines of the fields from `start` up to `end`.
pub spec fn are_field_lines(
  docket: Docket,
  section: Section,
  start: Int,
  end: Int,
  lines: [Line],
) -> Bool {
  lines.size == end - start
    and every offset, line in lines { is_field_line(docket, section, start + offset, line) }
}

// The line for all of a run, a row or a form.
pub fn Docket.heading(self, row: Str, subject: [Field]) -> Line {
  claim is_line_on(self, row, subject, result)

  check = @check(row, subject)
  Line { row, field: "", first: "", second: "", check, ruling: @rulings.by_check.get(check) }
}

pub fn Docket.lines(self, section: Section, start: Size, end: Int) -> List<Line> {
  claim are_field_lines(self, section, start, end, result)

  List.filled_by(end - start, offset => @line(section, start + offset))
}

pub fn Docket.line(self, section: Section, at: Int) -> Line {
  claim is_field_line(self, section, at, result)

  Line {
    ..@heading(section.row, section.fields[at..at + 1]),
    field: section.fields[at].name,
    first: sections.shown(section.first, at),
    second: sections.shown(section.second, at),
  }
}
