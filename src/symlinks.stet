// Follows a path a name at a time, to see which symbolic links it goes by way of. Their folders and
// their targets can be anywhere, but no file is opened.
import file_details
import io
import system

// No system follows more links than this for one path.
const max_links = 40

// Whether the way to `path` follows a link that's in `folder`, or below it.
pub fn goes_by_link_in(path: Path, folder: Path) -> Bool {
  claim never uses files except [io.stat_no_follow, io.is_within, file_details.link_target]

  follow(path, folder) catch e { fail io.error(path, e.reason) }
}

fn follow(path: Path, folder: Path) -> Bool {
  var reached = "./", names = List<Text>(), links = 0
  turn_to(path.display(), edit reached, edit names)
  while names.pop() is some(name) {
    next = system.any_path(reached + name)
    stat = io.stat_no_follow(next) else return false
    if stat.kind is :link and io.is_within(system.any_path(reached), folder) { return true }
    if stat.kind is :link and target_of(next) is some(target) {
      links += 1
      if links > max_links { fail io.error(path, :invalid) }
      turn_to(target, edit reached, edit names)
    } else {
      reached += "{name}/"
    }
  }

  false
}

// A link in /proc, such as the one behind /dev/stdout, can't be read. It stands for something
// that's already open, so the system is left to follow it.
fn target_of(link: Path) -> Text? {
  target = file_details.link_target(link) catch io.Error { reason: :denied, .. } { return none }
  system.decode_file_name(target)
}

// Puts the names in `route` ahead of those that are left. The next name is the list's last.
fn turn_to(route: Str, edit reached: Text, edit names: List<Text>) {
  if route.starts_with("/") { reached = "/" }
  for name in reverse route.split('/').list() {
    if name is not "" | "." { names.push(name) }
  }
}
