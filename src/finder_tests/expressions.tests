// Rebuilding a query from the expression that makes it.
import ./support { queries, templates }

test "a string is rebuilt however it's put together" {
  expression = each(
    `'in ' '(?,' + '?)'`,
    `'in (%s,%s)' % ('?', '?')`,
    `'in (%(a)s,?)' % {'a': '?'}`,
    `'{} ({a},?)'.format('in', a='?')`,
    `f'{"in":3}(?,?)'`,
    `'in (' + ','.join(['?'] * 2) + ')'`,
    `'in (%s)' % ','.join('?' * 2)`,
    `sqlalchemy.text(textwrap.dedent('  IN (x,x) ').strip().lower().replace('x', '?'))`,
  )
  expect queries("c.execute({expression})") == "in (?,?)"
}

test "a string that Python couldn't build is unchecked" {
  expression =
    each(`'a' + 1`, `'%s %s' % 'a'`, `'{b}'.format()`, `'a'.join(['b'] * 99999999999999999999)`)
  expect queries("c.execute({expression})") == "?"
}

test "a conditional expression gives each of its queries" {
  expect queries("c.execute('a' if x else 'b' if y else other)") == "a | b | ?"
}

test "a negative index picks one query" { expect queries("c.execute(('a', 'b')[-1])") == "b" }

test "an index picks what Python would, and one out of range is unchecked" {
  picked = ["?", "?", "a", "b", "c", "a", "b", "c", "?"]
  index = each(-5..=3)
  code =
    each("c.execute(('a', 'b', 'c')[{index}])", "Q, n = ['a', 'b', 'c'], {index}\nc.execute(Q[n])")
  expect queries(code) == picked[index + 5]
}

test "a number picks any item of a list" {
  expect templates("c.execute(('a', 'b')[int(x)] + y)") == "a«y» | b«y»"
}
