// What main.tests and the files in this folder share.
import server/scenarios { CommandResult, run_command, write_file }
import ../main
import ../samples { registry_sql }

pub const one_table = "CREATE TABLE parcelas (id int, area numeric, zona text);"

pub const two_tables =
  "{one_table} CREATE TABLE titulares (id int, dni text, nombre text, parcela_id int);"

// Runs a command on a.py, which holds the code, and on any other files. The layout is in t.sql.
pub fn run_on(
  code: Str,
  command: Str,
  tables: Str = registry_sql,
  others: [(Str, Str)] = [],
) -> CommandResult {
  var outcome: CommandResult? = none
  scenarios.run(main.main, autostart: false, files: [("t.sql", tables), ("a.py", code)], () => {
    var line = "{command} --layout t.sql a.py"
    for (name, contents) in others {
      write_file(name, contents)
      line.add(" {name}")
    }

    outcome = run_command(line)
  })

  outcome else panic("the scene was run")
}

pub fn printed(lines: Str, exit_code: u8 = 0) -> CommandResult {
  CommandResult { exit_code, stdout: "{lines}\n" }
}

pub fn refusal(message: Str) -> CommandResult {
  CommandResult { exit_code: 2, stderr: "colmap: {message}\n" }
}
