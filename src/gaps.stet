// Decides which of a query's gaps are values, and fills them all in so that it can be parsed.
import ./parser
import ./places { Place }

// What Python could tell about the text in a gap.
pub type Content =
  | anything
  | own_sql  // some of the application's own, as when ' OR area = ' joins its values
  | number
  | placeholders(mark: Text)  // ? or %s, any number of times, with commas between

// A part of the SQL that can't be worked out, and the known text from there to the next gap.
pub data Gap { name: Text, content: Content, after: Text }

pub data Template { start: Text, gaps: List<Gap> = [] }

pub data Filled {
  sql: Text,
  blamed: Text? = none,     // the first gap that isn't a value
  pasted: List<Text> = [],  // the values that are taken on trust
  has_list: Bool = false,   // whether it has an unknown number of placeholders
}

type Role = safe | trusted | not_a_value

table role(place: Place, content: Content) -> Role {
  :buried      | _                => :not_a_value
  _            | :own_sql         => :not_a_value
  _            | :number          => :safe
  :quoted_text | _                => :trusted
  :page_bound  | :anything        => :trusted
  :page_bound  | :placeholders(_) => :safe
  :elsewhere   | :placeholders(_) => :safe
  _            | _                => :not_a_value
}

pub fn Template.fill(self) -> Filled {
  // SQL with no gaps is left as it is.
  claim if @gaps.is_empty() { result == Filled { sql: @start } }

  // It's reconstructed exactly when all its gaps are values. Otherwise the first other is blamed.
  claim (result.blamed is none) == every at, gap in @gaps { is_value(@places()[at], gap.content) }
  claim if result.blamed is some(name) {
    any at, gap in @gaps {
      gap.name == name
        and not is_value(@places()[at], gap.content)
        and every earlier in 0..at { is_value(@places()[earlier], @gaps[earlier].content) }
    }
  }

  // Wherever it's taken to be, a gap that could carry SQL never goes by in silence.
  claim every gap in @gaps {
    if gap.content is :anything { result.blamed is not none or result.pasted.has(gap.name) }
  }

  // The application's own SQL is never taken on trust.
  claim every gap in @gaps {
    if gap.content is :own_sql { result.blamed is not none }
  }

  // A number isn't listed as pasted, and nor is anything in a query that isn't reconstructed.
  claim every name in result.pasted {
    result.blamed is none and @gaps.any(gap => gap.name == name and gap.content is not :number)
  }

  // Values are written out between the known texts, and a list outside quotes isn't overlooked.
  claim if result.blamed is none {
    result.sql == @start + @gaps.flat_map(gap => gap.stand_in().bytes + gap.after.bytes)
  }

  claim every at, gap in @gaps {
    if gap.content is :placeholders(_) and @places()[at] is not :quoted_text {
      result.has_list or result.blamed is not none
    }
  }

  claim if result.has_list { @gaps.any(gap => gap.content is :placeholders(_)) }

  found = @places()
  var filled = Filled { sql: @start }
  for at, gap in @gaps {
    match role(found[at], gap.content) {
      :not_a_value => return Filled { sql: @guess(found), blamed: gap.name }
      :trusted => filled.pasted.push_unique(gap.name)
      :safe => {}
    }

    // A driver may fill a %s even in quotes.
    if gap.content is :placeholders(mark) and (mark == "%s" or found[at] is not :quoted_text) {
      filled.has_list = true
    }

    filled.sql.add(gap.stand_in() + gap.after)
  }

  filled
}

spec fn is_value(place: Place, content: Content) -> Bool {
  content is not :own_sql and place is :quoted_text | :page_bound
    or content is :number and place is not :buried
    or content is :placeholders(_) and place is :elsewhere
}

// A digit also suits quoted text. It makes no %s after a %, and `date '1'` isn't a column.
fn Gap.stand_in(self) -> Str {
  if @content is :placeholders(mark) { mark } else { "1" }
}

fn Template.places(self) -> List<Place> {
  claim result.size == @gaps.size

  if @gaps.is_empty() { return [] }
  var sql = copy @start, offsets = List<Size>()
  for gap in @gaps {
    offsets.push(sql.size)
    sql.add(gap.stand_in() + gap.after)
  }

  places.find(sql, offsets)
}

// Takes each gap as one value. If that can't be parsed, it leaves out a gap at the very end.
fn Template.guess(self, found: [Place]) -> Text {
  var sql = copy @start, end: Size? = none
  for at, gap in @gaps {
    end = if gap.after.is_blank() { sql.size } else { none }

    // Without the spaces, parcelas_%d would be taken for the table parcelas_1.
    space = if found[at] is :buried { " " } else { "" }
    sql.add("{space}{gap.stand_in()}{space}{gap.after}")
  }

  if end is some(size) {
    _ = parser.parse(sql) catch _ { sql.truncate(size) }
  }

  sql
}
