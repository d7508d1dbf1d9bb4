import ./layout { Layout }

pub const registry_sql = """
  CREATE TABLE parcelas (id int, area numeric, zona_id int);
  CREATE TABLE titulares (id int, nombre text, parcela_id int);
  CREATE TABLE zonas (zona_id int, nombre text);
  """

pub fn registry() -> Layout { layout.parse(registry_sql) }
