// The other clerk confirms a value that's outside its columns if it's one of their answers, which a
// shifted run brought there.
import ./differences { Difference }
import ./entries { Entry, Row }
import ./fields { Cell }
import ./shifts { Run }
import ./slips

// Whether `other` confirms what's in the household's columns of the form's line.
pub fn in_household(own: Entry, other: Entry) -> Bool {
  layout = own.layout
  if layout.is_household_last() {
    row = Row { line: own.line, cells: own.in_household() }
    return past_end(own.cells, row.keyed(), other.cells)
  }

  on_whole_line(own, other, layout.questions_before(), layout.household_size)
}

// Whether `other` confirms what's past the last question. If the household comes before that, the
// clerk may have stepped over its columns or typed right through them.
pub fn past_questions(own: Entry, other: Entry) -> Bool {
  values = own.past_questions()
  past_end(own.cells, values, other.cells)
    or (not own.layout.is_household_last()
      and on_whole_line(own, other, own.cells.size + own.layout.household_size, values.size))
}

// Whether the other clerk's section confirms the `values` that come straight after `own`.
pub fn past_end(own: [Cell], values: [Text], other: [Cell]) -> Bool {
  Overlay {
    typed: own + fields.in_margin(values),
    meant: other + fields.blanks(values.size),
    start: own.size,
    end: own.size + values.size,
    has_household: false,
  }.is_confirmed()
}

// Whether `other` confirms `count` columns of the form's line, counting from its first question.
fn on_whole_line(own: Entry, other: Entry, start: Int, count: Size) -> Bool {
  if fields.agree(own.cells, other.cells) { return false }
  before = own.layout.questions_before()
  Overlay {
    typed: differences.with_gap(own.cells, before, own.in_household())
      + fields.in_margin(own.overflow),
    meant: differences.with_gap(other.cells, before, fields.blanks(own.layout.household_size))
      + fields.blanks(own.overflow.size),
    start,
    end: start + count,
    has_household: true,
  }.is_confirmed()
}

// What one clerk `typed` in a section and outside it, laid over the other clerk's answers in that
// section. The values to confirm are in the columns from `start` up to `end`.
data Overlay {
  typed: List<Cell>,
  meant: List<Cell>,
  start: Int,
  end: Int,
  has_household: Bool,  // Whether the household's columns are in it, among the questions.
}

// Whether one run, which is at least partly in the section, brought all of those values there.
fn Overlay.is_confirmed(self) -> Bool {
  offset = @typed[@start..@end].find_where(cell => not cell.is_blank()) else return false
  found = differences.between(@meant, @typed)
      .first_where(difference => @start + offset < difference.end)
    else return false
  proposed = found.run else return false
  if @start <= found.start and found.end <= @end { return false }

  // Where answers repeat, more than one slip may fit.
  var runs = slips.runs_over(@meant, @typed, found.start, found.end)
  if @has_household or found.start + proposed.by <= @start { runs.push(proposed) }
  runs.any(run => every at in @start..@end { @brings(run, found, at) })
}

// Whether `run`, over the columns that were `found`, would leave what's in the column `at`. Past
// the end of a section, it has to have pushed each cell there, even a blank. With the household in
// the way, only the values count, and the answer before the run may have been typed several times.
fn Overlay.brings(self, run: Run, found: Difference, at: Int) -> Bool {
  is_pushed = run.early == :first
  has_moved = @comes_from(if is_pushed { at - run.by } else { at + run.by }, at)
  if not @has_household { return at < found.end and is_pushed and has_moved }

  is_repeat =
    is_pushed and found.start <= at < found.start + run.by and @comes_from(found.start - 1, at)
  @typed[at].is_blank() or (at < found.end and (has_moved or is_repeat))
}

fn Overlay.comes_from(self, source: Int, at: Int) -> Bool {
  @meant.get(source) is some(cell) and fields.is_same_keying(cell, @typed[at])
}
