// Reads an application's Python files. This is the only module that lists folders.
import io
import ./finder { Call, Site, Source }

pub type Sources {
  pub readonly files: List<Source> = [],
  pub readonly unread: List<Call> = [],  // what couldn't be read, which may hold any query
  seen: Map<(Int, Int), Text> = Map(),   // file names by device and inode, since paths may overlap
}

pub fn Sources.new() -> Sources { Sources {} }

// Adds a file, or each Python file below a folder. It only fails if `path` itself can't be read.
pub fn Sources.add(edit self, path: Path, name: Str) {
  stat = io.stat(path) else fail io.error(path, :missing)
  if stat.kind is not :folder { return @add_file(path, name, stat) }

  prefix = if name == "." { "" } else { "{name.trim_suffix("/")}/" }
  entries = io.walk(
    path,
    enter: below => not is_hidden(below),
    on_failure: (below, error) => @add_unread("{prefix}{below}", "{error.reason}"),
  )

  for entry in entries {
    if is_hidden(entry.name) or entry.stat.kind is :folder { continue }
    entry_path = path.inside(entry.name) else panic("a walk stays inside its folder")
    entry_name = "{prefix}{entry.name}"
    @add_entry(entry_path, entry_name) catch error {
      @add_unread(entry_name, "{error.reason}")
      if is_python(entry_name) { @add_name(entry_name) }
    }
  }
}

fn is_hidden(below: Str) -> Bool { below.starts_with(".") or below.contains("/.") }

fn is_python(name: Str) -> Bool {
  [".py", ".pyw"].any(ending => name.lower_ascii().ends_with(ending))
}

// Adds something that a folder lists as a file or a link.
fn Sources.add_entry(edit self, path: Path, name: Str) {
  stat = io.stat(path) else fail io.error(path, :missing)
  if stat.kind is :folder {
    @add_unread(name, "it's a link to a folder")
  } else if is_python(name) {
    @add_file(path, name, stat)
  }
}

fn Sources.add_file(edit self, path: Path, name: Str, stat: io.Stat) {
  file_name = name.cut_last('/').1 else name
  if @seen.get((stat.device, stat.inode)) is some(first_name) {
    if first_name != file_name { @add_name(name) }
    return
  }

  @files.push(Source { name, contents: io.read(path) })
  @seen[(stat.device, stat.inode)] = file_name
}

// Adds a module without its code, so that an import of it isn't taken for another of that name.
fn Sources.add_name(edit self, name: Str) { @files.push(Source { name, contents: [] }) }

fn Sources.add_unread(edit self, file: Str, reason: Str) {
  site = Site { file, line: 1, function: "<file>" }
  @unread.push(Call { site, variants: [], unchecked: "can't be read: {reason}" })
}
