// Checks a query's placeholders against the arguments that its call passes.
import scan
import ./tokens { Placeholder, Token }

pub type Arguments =
  | sequence(Size)       // A call with no arguments passes an empty one.
  | mapping(List<Text>)  // its keys
  | unknown

// The arguments for each time that one call runs its query. Only `executemany` has several.
pub type Rows = List<Arguments> where it.size > 0

// What a query's placeholders ask for.
type Needs = count(Int) | names(List<Text>) | mixed_styles

pub type Verdict =
  | fits
  | uncounted
  | wrong_count(needed: Int, passed: Int)
  | unused_argument(Int)
  | missing_names(List<Text>)
  | needs_sequence
  | needs_mapping
  | mixed_styles

Verdict is Shown {
  fn text(self) -> Text {
    match self {
      :fits => "the arguments fit"
      :uncounted => "the arguments can't be counted"
      :wrong_count(needed, passed) => "{needed.with_noun("placeholder", "placeholders")}, but {passed.with_noun("argument", "arguments")}"
      :unused_argument(number) => "no placeholder for argument {number}"
      :missing_names(names) => "no argument for {names.join(", ")}"
      :needs_sequence => "the arguments have names, but the placeholders don't"
      :needs_mapping => "the placeholders have names, but the arguments don't"
      :mixed_styles => "the placeholders mix styles"
    }
  }
}

pub fn Verdict.is_mismatch(self) -> Bool { self is not :fits | :uncounted }

pub fn check_rows(sql: Str, rows: [Arguments]) -> Verdict {
  // A call is passed as correct exactly when each of its rows fits.
  claim if succeeds {
    (result is :fits) == every row in rows { row_gets(sql, row, :fits) }
  }

  // Otherwise it gets the verdict of the first row that doesn't.
  claim if succeeds and result is not :fits {
    any at, row in rows {
      row_gets(sql, row, result) and every earlier in rows[..at] { row_gets(sql, earlier, :fits) }
    }
  }

  // Whatever else it has in quotes, SQL that's written with two styles is a mismatch.
  claim if succeeds and not rows.is_empty() and tokens.split(sql) returns found {
    if is_written_in_two_styles(found) { result is :mixed_styles }
  }

  claim if fails { tokens.split(sql) fails }

  for row in rows {
    verdict = check(find(sql, row), row)
    if verdict is not :fits { return verdict }
  }

  :fits
}

spec fn row_gets(sql: Str, row: Arguments, verdict: Verdict) -> Bool {
  find(sql, row) returns found and check(found, row) == verdict
}

// The placeholders that a driver would fill.
fn find(sql: Str, arguments: Arguments) -> List<Placeholder> {
  claim if tokens.split(sql) returns found and is_written_in_two_styles(found) {
    succeeds and not has_one_style(result)
  }

  written = placeholders_among(tokens.split(sql))

  // This comes first, since `percent_placeholders` could make two styles look like one. It doesn't
  // see a ? or a :zona, and a '%(' in quotes can hide a %s from it.
  if mixes_styles(written) { return written }

  if written is [:positional('%') | :named('%', _), ..] {
    percent_placeholders(sql)
  } else if written.is_empty() and arguments is :mapping(_) {
    percent_placeholders(sql).filter(placeholder => placeholder is :named(_, _))
  } else {
    written
  }
}

fn placeholders_among(found: [Token]) -> List<Placeholder> {
  claim every token in found {
    if token.kind is :placeholder(placeholder) { result.has(placeholder) }
  }

  var written = List<Placeholder>()
  for token in found {
    if token.kind is :placeholder(placeholder) { written.push(placeholder) }
  }

  written
}

// A driver that takes %s or %(zona)s doesn't know SQL, so it also fills the one in LIKE '%sur'.
fn percent_placeholders(sql: Str) -> List<Placeholder> {
  var input = scan.new(sql), found = List<Placeholder>()
  while not input.is_at_end() {
    if input.eat("%s") {
      found.push(:positional('%'))
    } else if input.eat("%(") {
      key = input.eat_until(')')
      if input.eat(")s") { found.push(:named('%', key)) }
    } else if not input.eat("%%") {
      _ = input.next()
    }
  }

  found
}

spec fn has_every_number(placeholders: [Placeholder], count: Int) -> Bool {
  every number in 1..=count { has_number(placeholders, number) }
}

spec fn has_number(placeholders: [Placeholder], wanted: Int) -> Bool {
  any placeholder in placeholders { placeholder is :numbered(_, number) and number == wanted }
}

fn check(placeholders: [Placeholder], arguments: Arguments) -> Verdict {
  // Any two styles are a mismatch, whatever the arguments are, and one is never called a mix.
  claim (result is :mixed_styles) == not has_one_style(placeholders)

  // With ? or %s, but not both, the arguments fit exactly when there's one for each placeholder.
  claim if placeholders.all(each => each is :positional(_)) and arguments is :sequence(passed) {
    (result is :fits) == (passed == placeholders.size and has_one_style(placeholders))
  }

  // In any style, a call that's passed as correct leaves no placeholder without a value.
  claim if result is :fits {
    every placeholder in placeholders {
      match (placeholder, arguments) {
        (:positional(_), :sequence(passed)) => passed == placeholders.size
        (:numbered(_, number), :sequence(passed)) => number <= passed
        (:named(_, name), :mapping(keys)) => keys.has(name)
        else => false
      }
    }
  }

  // Nor does it pass an argument that no placeholder takes.
  claim if result is :fits and arguments is :sequence(passed) {
    passed == placeholders.size and placeholders.all(each => each is :positional(_))
      or has_every_number(placeholders, passed)
  }

  // The right arguments aren't refused, whether the placeholders have numbers or names.
  claim if arguments is :sequence(passed)
      and has_one_style(placeholders)
      and placeholders.all(each => each is :numbered(_, number) and number <= passed)
      and has_every_number(placeholders, passed) {
    result is :fits
  }

  claim if arguments is :mapping(keys)
      and has_one_style(placeholders)
      and placeholders.all(each => each is :named(_, name) and keys.has(name)) {
    result is :fits
  }

  // An argument that's reported as unused is the lowest that is.
  claim if result is :unused_argument(number) {
    arguments is :sequence(passed)
      and 1 <= number <= passed
      and not has_number(placeholders, number)
      and has_every_number(placeholders, number - 1)
  }

  // Arguments that were counted either fit or are a mismatch. Others are never passed as correct.
  claim if arguments is not :unknown { result is :fits or result.is_mismatch() }
  claim if arguments is :unknown { result is not :fits }

  match (needs(placeholders), arguments) {
    (:mixed_styles, _) => :mixed_styles
    (_, :unknown) => :uncounted
    (:count(needed), :sequence(passed)) => if passed != needed {
      :wrong_count(needed, passed)
    } else if first_unused(placeholders, passed) is some(number) {
      :unused_argument(number)
    } else {
      :fits
    }
    (:count(needed), :mapping(_)) => if needed == 0 { :fits } else { :needs_sequence }
    (:names(names), :sequence(passed)) => if passed == names.size {
      :needs_mapping
    } else {
      :wrong_count(names.size, passed)
    }
    (:names(names), :mapping(keys)) => {
      missing = names.filter(name => not keys.has(name))
      if missing.is_empty() { :fits } else { :missing_names(missing) }
    }
  }
}

fn first_unused(placeholders: [Placeholder], passed: Size) -> Int? {
  if placeholders.any(each => each is :positional(_)) { return none }

  var used = Set<Int>()
  for at, placeholder in placeholders {
    invariant every number: Int { used.has(number) == has_number(placeholders[..at], number) }

    if placeholder is :numbered(_, number) { used.add(number) }
  }

  for number in 1..=passed {
    if not used.has(number) { return number }
  }

  none
}

fn needs(placeholders: [Placeholder]) -> Needs {
  if mixes_styles(placeholders) { return :mixed_styles }

  var highest = 0, names = List<Text>()
  for at, placeholder in placeholders {
    invariant every earlier in placeholders[..at] {
      match earlier {
        :positional(_) => false
        :numbered(_, number) => number <= highest
        :named(_, name) => names.has(name)
      }
    }

    invariant highest == 0
      or placeholders[..at].any(each => each is :numbered(_, n) and n == highest)
    invariant every name in names {
      placeholders[..at].any(each => each is :named(_, key) and key == name)
    }

    match placeholder {
      :positional(_) => return :count(placeholders.size)
      :numbered(_, number) => highest = max(highest, number)
      :named(_, name) => names.push_unique(name)
    }
  }

  if names.is_empty() { :count(highest) } else { :names(names) }
}

fn mixes_styles(placeholders: [Placeholder]) -> Bool {
  claim result == not has_one_style(placeholders)

  first = placeholders.first() else return false
  placeholders.any(placeholder => style(placeholder) != style(first))
}

type PlaceholderKind = positional | numbered | named

// The mark alone isn't enough, since ? and ?1 are two styles, and so are :1 and :zona.
fn style(placeholder: Placeholder) -> (Char, PlaceholderKind) {
  match placeholder {
    :positional(mark) => (mark, :positional)
    :numbered(mark, _) => (mark, :numbered)
    :named(mark, _) => (mark, :named)
  }
}

// The claims compare styles by this, and not by `style`, so that one slip can't change both.
spec fn are_alike(first: Placeholder, second: Placeholder) -> Bool {
  match (first, second) {
    (:positional(a), :positional(b)) => a == b
    (:numbered(a, _), :numbered(b, _)) => a == b
    (:named(a, _), :named(b, _)) => a == b
    else => false
  }
}

spec fn has_one_style(placeholders: [Placeholder]) -> Bool {
  every first in placeholders {
    every second in placeholders { are_alike(first, second) }
  }
}

pub spec fn is_written_in_two_styles(found: [Token]) -> Bool {
  any first in found {
    any second in found {
      first.kind is :placeholder(a) and second.kind is :placeholder(b) and not are_alike(a, b)
    }
  }
}
