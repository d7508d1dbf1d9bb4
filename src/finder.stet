// Asks Python for the database calls in an application. finder.py answers the port.
import ./gaps { Template }
import ./placeholders { Rows }

// The contents are bytes, since a Python file declares its own encoding.
pub data Source { name: Text, contents: List<u8> }

pub data Site { file: Text, line: Int, function: Text }

Site is Shown {
  fn text(self) -> Text { "{@file}:{@line} {@function}" }
}

// One query that a call may run. A call has several if its text is built under conditions.
pub data Variant { sql: Template, rows: Rows }

pub data Call {
  site: Site,
  variants: List<Variant>,
  unchecked: Text?,  // why it may run queries other than those
}

pub port Finder {
  // `helpers` names the application's own functions that are called like `execute`.
  // `are_values` is asked about a query's gaps, since that decides what else has to be listed.
  find_calls(
    sources: [Source],
    helpers: [Text],
    are_values: nonblocking fn(Template) -> Bool,
  ) readonly -> List<Call>
}

pub fn find_calls(sources: [Source], helpers: [Text]) -> List<Call> {
  claim Finder.find_calls(sources, helpers) called

  Finder.find_calls(sources, helpers, sql => sql.fill().blamed is none)
}
