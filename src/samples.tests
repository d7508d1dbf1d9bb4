import ./gaps { Content, Gap, Template }
import ./layout { Layout }

pub const registry_sql = """
  CREATE TABLE parcelas (id int, area numeric, zona_id int);
  CREATE TABLE titulares (id int, nombre text, parcela_id int);
  CREATE TABLE zonas (zona_id int, nombre text);
  """

pub fn registry() -> Layout { layout.parse(registry_sql) }

// A gap is written as «name». The one named n is a number, and those named ? and %s are lists.
pub fn template(sql: Str) -> Template {
  parts = sql.split_text("«").list()
  Template { start: parts[0], gaps: parts[1..].map(part => read_gap(part)) }
}

fn read_gap(part: Str) -> Gap {
  (name, some(after)) = part.cut_text("»") else panic("each gap is closed")
  content: Content = match name {
    "n" => :number
    "?" | "%s" => :placeholders(name)
    else => :anything
  }

  Gap { name, content, after }
}
