// Finds what surrounds each of a query's gaps.
import ./tokens { Span }

pub type Place =
  | quoted_text   // between two single quotes
  | other_string  // between dollar quotes, or after a single quote that's never closed
  | page_bound    // the whole operand of LIMIT or OFFSET
  | buried        // in a comment or a quoted name, or running into a name or a placeholder
  | elsewhere

type Surroundings { sql: Str, spans: List<Span>, offsets: [Size] }

const after_page_bound: List<Text> = [
  ")", ",", ";", "limit", "offset", "row", "rows", "fetch", "for", "lock", "into", "on",
  "returning", "union", "intersect", "except",
]

// `sql` has a digit or a placeholder for each gap, at these offsets, which are in order.
pub fn find(sql: Str, offsets: [Size]) -> List<Place> {
  claim result.size == offsets.size

  around = Surroundings { sql, spans: tokens.spans(sql), offsets }
  List.filled_by(offsets.size, gap => around.place_of(gap))
}

fn Surroundings.place_of(self, gap: Int) -> Place {
  offset = @offsets[gap]
  at = @spans.partition_point(span => span.end <= offset)
  span = @spans.get(at) else return :buried
  if span.start > offset { return :buried }

  match span.kind {
    none => if @sql[span.start] is '"' | '`' | '/' { :buried } else { :other_string }
    some(:string) if @is_in_key(gap) => :buried
    some(:string) => if @sql[span.start] == '$' { :other_string } else { :quoted_text }
    some(:number | :placeholder(:positional(_)))
      if not @runs_together(at - 1) and not @runs_together(at) => if span.end - span.start == 1
          and @starts_bound(at)
          and @ends_bound(at, gap) {
            :page_bound
          } else {
            :elsewhere
          }
    else => :buried
  }
}

// Whether a gap is in the name of a %(name)s, which a driver fills even in quotes.
fn Surroundings.is_in_key(self, gap: Int) -> Bool {
  before = @sql[(@offsets.get(gap - 1) else 0)..@offsets[gap]]
  after = @sql[@offsets[gap]..(@offsets.get(gap + 1) else @sql.size)]
  (outside, some(key)) = before.cut_last('(') else return false
  (_, some(rest)) = after.cut(')') else return false
  outside.ends_with("%") and not key.has(')') and rest.starts_with("s")
}

// Whether this token and the next are names, numbers or placeholders with nothing between them.
fn Surroundings.runs_together(self, at: Int) -> Bool {
  first = @spans.get(at) else return false
  second = @spans.get(at + 1) else return false
  first.end == second.start and can_run_on(first) and can_run_on(second)
}

fn can_run_on(span: Span) -> Bool {
  span.kind is some(:word(_) | :quoted(_) | :number | :placeholder(_))
}

// MySQL and SQLite also have LIMIT 20, 10.
fn Surroundings.starts_bound(self, at: Int) -> Bool {
  @word(at - 1) is "limit" | "offset" or @word(at - 1) == "," and @word(at - 3) == "limit"
}

// If another gap comes next, that's the one to blame.
fn Surroundings.ends_bound(self, at: Int, gap: Int) -> Bool {
  next = @spans.get(at + 1) else return true
  after_page_bound.has(@word(at + 1)) or @offsets.get(gap + 1) == next.start
}

// This is empty unless the token is a word or a symbol.
fn Surroundings.word(self, at: Int) -> Str {
  span = @spans.get(at) else return ""
  if span.kind is some(:word(text) | :symbol(text)) { text } else { "" }
}
