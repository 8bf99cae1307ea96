// Finds where a save's name leads, through any links. This only looks, and changes nothing.
import file_details
import io
import system
import ./save_problem { cant }

// What a look along a name found.
pub type Route {
  name: Path,
  is_link: Bool,
  // The folder that would hold the file, if it's missing and a link leads there.
  pub readonly missing_folder: Path?,
}

pub fn Route.new(name: Path) -> Route {
  claim never uses files except [files.read]

  // If even the name can't be looked at, a folder above it is at fault, and there may be no link to
  // blame. Such a folder hides a plain save's lock too, so that's the reason given.
  found = file_details.metadata(name, follow: false) catch e { fail cant(:check_lock, e) }
  missing_folder = missing_linked_folder(name) catch e { fail cant(:follow_link, e) }
  Route { name, is_link: found?.kind == :link, missing_folder }
}

// Returns the file that the name leads to. That needn't exist, but a link can't be followed until
// any `missing_folder` has been made.
pub fn Route.follow(self) -> Path {
  claim never uses files except [files.read]

  if not @is_link { return @name }
  file_details.resolve_link(@name) catch e { fail cant(:follow_link, e) }
}

fn missing_linked_folder(name: Path) -> Path? {
  file = try past_broken_links(name)
  folder = try file.parent()
  if io.stat(folder) is none { folder } else { none }
}

// If a link on the way to this path leads to nothing, returns the path with its target in its
// place. `resolve_link` can't do that, since it refuses a link into a missing folder. A loop of
// links ends the search, as `stat` fails on it.
fn past_broken_links(path: Path) -> Path? {
  if io.stat(path) is not none { return none }
  next = if io.exists(path) {
    join(path.parent() else ".", file_details.link_target(path))
  } else {
    join(try past_broken_links(try path.parent()), (try path.name()).bytes)
  }

  past_broken_links(next) else next
}

// The player's own links may lead anywhere.
fn join(folder: Path, rest: [u8]) -> Path {
  text = system.decode_file_name(rest)
  system.any_path(if text.starts_with("/") { text } else { "{folder.display()}/{text}" })
}
