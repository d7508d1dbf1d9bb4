// What finder.tests and the files in this folder share.
import ../finder { Call, Source, find_calls }
import ../gaps { Template }
import ../placeholders { Arguments }

pub fn calls_in(code: [u8]) -> List<Call> {
  find_calls([Source { name: "app.py", contents: code }], []).sorted_by(call => call.site.line)
}

// A gap is written as «name», after a # for a number, a ! for our own SQL, or a list's mark.
pub fn written(sql: Template) -> Text {
  sql.start + sql.gaps.map(gap => "«{sign(gap.content)}{gap.name}»{gap.after}").join("")
}

fn sign(content: gaps.Content) -> Str {
  match content {
    :anything => ""
    :own_sql => "!"
    :number => "#"
    :placeholders(mark) => mark
  }
}

// Each query that the calls may run, and a ? for each call that may also run others.
pub fn summary(calls: [Call]) -> Text {
  var parts = List<Text>()
  for call in calls {
    whole = call.variants.filter(variant => variant.sql.fill().blamed is none)
    parts.append(whole.map(variant => written(variant.sql)).sorted())
    if call.unchecked is not none or whole.size < call.variants.size { parts.push("?") }
  }

  parts.join(" | ")
}

pub fn queries(code: Str) -> Text { summary(calls_in(code)) }

pub fn queries_in_files(files: [(Str, Str)]) -> Text {
  summary(find_calls(files.map(((name, code)) => Source { name, contents: code.bytes }), []))
}

// Each variant, whether or not its gaps are values.
pub fn templates(code: Str) -> Text {
  calls_in(code).flat_map(call => call.variants.map(variant => written(variant.sql))).join(" | ")
}

pub fn arguments(code: Str) -> List<Arguments> {
  calls_in(code)[0].variants
    .sorted_by(variant => variant.sql.start[..])
    .flat_map(variant => variant.rows)
}

// The lines that are listed as SQL that wasn't traced to a database call.
pub fn untraced_lines(code: Str) -> List<Int> {
  calls_in(code)
    .filter(call => call.unchecked is some(reason) and reason.starts_with("looks like SQL"))
    .map(call => call.site.line)
}

// Puts these lines in a function, which then runs `sql`.
pub fn in_function(lines: Str) -> Text {
  "def f(c, x, y):\n  {lines.replace("\n", "\n  ")}\n  c.execute(sql)"
}

// Puts these lines in a function, from line 4 on. Q is SQL that other code runs.
pub fn sharing_sql(lines: Str) -> Text {
  "Q = 'SELECT a FROM t'\nc.execute(Q)\ndef f(c, x, y):\n  {lines.replace("\n", "\n  ")}"
}
