// How a layout's text decides the columns in a report.
import server/scenarios { CommandResult }
import ./support { one_table, printed, refusal, run_on }

const todo_py = "def todo(cur):\n    cur.execute('SELECT * FROM parcelas')"

fn all_read(columns: [Str]) -> CommandResult {
  sections = columns.map(column => "parcelas.{column}\n  reads     a.py:2 todo\n")
  CommandResult { stdout: sections.join("") }
}

test "# is an operator in the parentheses of a layout's expression" with scenarios {
  sql = """
    CREATE TABLE parcelas (
        id integer,
        marcas integer DEFAULT (1 # 2),
        zona text,
        clave integer GENERATED ALWAYS AS ((id # marcas)) STORED,
        area numeric,
        CONSTRAINT uno CHECK (((id # marcas) = 1))
    );
    """
  expect run_on(todo_py, "map", sql) == all_read(["id", "marcas", "zona", "clave", "area"])
}

test "# starts a comment elsewhere in a layout" with scenarios {
  sql = """
    # CREATE TABLE vieja (a int);
    CREATE TABLE parcelas ( # urbanas, rurales
        id int DEFAULT 0, # uno, dos
        zona text # norte, sur
        , area numeric DEFAULT 0 # en metros
    );
    """
  expect run_on(todo_py, "map", sql) == all_read(["id", "zona", "area"])
}

test "a layout is refused if its # could be either" with scenarios {
  sql = """
    CREATE TABLE parcelas (
        id integer,
        marcas integer DEFAULT 1 # 2,
        zona text,
        area numeric
    );
    """
  message = "# may be an operator or a comment here, so use parentheses or --"
  expect run_on(todo_py, "map", sql) == refusal("t.sql:3: {message}")
}

test "a stand-in table that becomes a view isn't in the layout" with scenarios {
  tables = """
    DROP TABLE IF EXISTS `parcelas`;
    CREATE TABLE `parcelas` (`id` int(11) NOT NULL, `area` int(11)) ENGINE=InnoDB;
    -- Stand-in structure for view `grandes`
    CREATE TABLE `grandes` (`id` int(11), `area` int(11));
    CREATE TABLE chicas (id int);
    DROP TABLE IF EXISTS `grandes`;
    CREATE ALGORITHM=UNDEFINED DEFINER=`registro`@`%` SQL SECURITY DEFINER VIEW `grandes` AS SELECT id, area FROM parcelas WHERE area > 100;
    DROP TABLE chicas;
    CREATE OR REPLACE VIEW chicas AS SELECT id FROM parcelas WHERE area < 10;
    """
  code = """
    def mayores(cur): cur.execute("SELECT area FROM grandes")
    def menores(cur): cur.execute("SELECT id FROM chicas")
    def todas(cur): cur.execute("SELECT area FROM parcelas")
    """
  expected = """
    Changing parcelas.area affects 1 function, with 2 queries unchecked.

    Affected
      a.py:3 todas: reads parcelas.area

    Unchecked
      a.py:1 mayores: the layout has no table grandes
      a.py:2 menores: the layout has no table chicas
    """
  expect run_on(code, "impact --change parcelas.area", tables) == printed(expected)

  expect run_on(code, "impact --change grandes.area", tables)
    == refusal("the layout has no table or column grandes.area")
}

test "a layout is refused if ALTER TABLE adds a column" with scenarios {
  sql = "{one_table}\nALTER TABLE parcelas ADD COLUMN uso text;"
  expect run_on(todo_py, "map", sql)
    == refusal("t.sql:2: make this change in the CREATE TABLE statement")
}
