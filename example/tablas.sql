CREATE TABLE parcelas (id integer PRIMARY KEY, partida text, area numeric(12, 2));
CREATE TABLE titulares (id integer PRIMARY KEY, nombre text, parcela_id integer REFERENCES parcelas);
