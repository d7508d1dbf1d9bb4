TABLA = "parcelas"


def buscar(cursor, partida=None):
    sql, valores = f"SELECT * FROM {TABLA}", []
    if partida:
        sql += " WHERE partida = %s"
        valores.append(partida)
    cursor.execute(sql, valores)


def medir(cursor, parcela, area):
    cursor.execute("UPDATE parcelas SET area = %s WHERE id = %s", (area,))


def listar(cursor):
    cursor.execute("SELECT id, nombre FROM parcelas p JOIN titulares t ON t.parcela_id = p.id")


def exportar(cursor, tabla):
    cursor.execute("SELECT * FROM " + tabla)
