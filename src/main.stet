// colmap COMMAND --layout FILE PATH...
//
// Reads a table layout and an application's Python files, and reports on the queries in them.
import cli
import io
import system
import ./finder
import ./impact { Target }
import ./layout { Layout }
import ./report
import ./sources { Sources }
import ./survey { Query }

// Shows which functions of a Python application use each database column.
data Options {
  layout: cli.File,     // the database's CREATE TABLE statements
  helpers: List<Text>,  // a function of yours that takes SQL and its arguments, as execute does
  command: Command,
}

type Command =
  | map(paths: Paths)             // list who reads and writes each column
  | impact(paths: Paths, Change)  // list the functions that a change affects
  | check(paths: Paths)           // list wrong or pasted values, ambiguous names, unchecked queries

data Change {
  names: Names,  // a TABLE.COLUMN or a whole TABLE that's going to change
}

type Paths = List<cli.File> where it.size > 0
type Names = List<Text> where it.size > 0

Options is cli.Cli {
  layout as "-l --layout FILE", helpers as "--helper NAME", command as "COMMAND"
}

Change is cli.Cli { names as "-c --change NAME" }

type Failure { message: Text }

fn read_layout(file: cli.File) -> Layout {
  sql = io.read_text(file.path()) catch e { fail Failure { message: "{e}" } }
  layout.parse(sql) catch e {
    fail Failure { message: "{file.text()}:{e.line}: {e.message}" }
  }
}

fn read_queries(paths: [cli.File], helpers: [Text], tables: Layout) -> List<Query> {
  // Each call that Python found is examined, and so is each file that couldn't be read.
  claim if succeeds {
    any read_sources(_) returned found {
      any finder.find_calls(files, _) returned calls {
        files == found.files
          and result.size == calls.size + found.unread.size
          and every call in calls + found.unread { result.has(survey.examine(call, tables)) }
      }
    }
  }

  found = read_sources(paths)
  var calls = finder.find_calls(found.files, helpers) + found.unread
  calls.sort_by(call => (call.site.file[..], call.site.line))
  survey.examine_all(calls, tables)
}

fn read_sources(paths: [cli.File]) -> Sources {
  var found = Sources()
  for path in paths {
    found.add(path.path(), path.text()) catch e { fail Failure { message: "{e}" } }
  }

  // An empty report would say that any change is safe.
  if found.files.is_empty() and found.unread.is_empty() {
    fail Failure { message: "there are no Python files to read" }
  }

  found
}

fn find_targets(names: [Text], tables: Layout) -> List<Target> {
  claim if succeeds {
    result.size == names.size
      and every at, name in names { Target.find(name, tables) == result[at] }
  }

  names.map(name => {
    Target.find(name, tables)
      else fail Failure { message: "the layout has no table or column {name}" }
  })
}

fn print(text: Str) {
  claim if succeeds { io.printed() == text.bytes }

  io.with_stdout(add => add(text)) catch e {
    fail Failure { message: "the output is incomplete: {e}" }
  }
}

// What `check` promises by exiting with 0.
spec fn is_clean(query: Query) -> Bool {
  query.usage.unchecked is none
    and query.usage.ambiguities.is_empty()
    and query.pasted.is_empty()
    and every verdict in query.verdicts { verdict is :fits | :uncounted }
}

fn run(options: Options) -> u8 {
  // Each command prints its report on the queries that were read, and nothing else.
  claim if succeeds {
    any read_queries(_, _, tables) returned queries {
      match options.command {
        :map(_) => io.printed() == report.column_map(tables, queries).bytes and result == 0
        :impact(_, change) => result == 0 and any find_targets(names, _) returned targets {
          names == change.names and io.printed() == report.impact_list(targets, queries).bytes
        }
        :check(_) => io.printed() == report.problem_list(queries).bytes
          and result == if queries.all(query => is_clean(query)) { 0 } else { 1 }
      }
    }
  }

  // The queries are read with the user's helpers, and checked against the layout that was read.
  claim before read_queries(_, helpers, checked) {
    helpers == options.helpers and any read_layout(_) returned found { found == checked }
  }

  tables = read_layout(options.layout)
  match options.command {
    :map(paths) => print(report.column_map(tables, read_queries(paths, options.helpers, tables)))
    :impact(paths, change) => {
      targets = find_targets(change.names, tables)
      print(report.impact_list(targets, read_queries(paths, options.helpers, tables)))
    }
    :check(paths) => {
      queries = read_queries(paths, options.helpers, tables)
      print(report.problem_list(queries))
      if queries.any(query => query.has_problem()) { return 1 }
    }
  }

  0
}

fn main() -> u8 {
  // The application is only read.
  claim never uses files except [files.read]
  claim never uses programs

  claim after cli.read(_, _, _, _, _) returned _ { run called }
  claim every run(_) returned code { result == code }
  claim if run failed { result == 2 }

  options = cli.read<Options>("colmap") catch e { return cli.report(e) }
  run(options) catch failure {
    io.report(2, "colmap: {system.unquoted_line(failure.message)}")
  }
}
