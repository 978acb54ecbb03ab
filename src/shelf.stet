// The folder of saved seasons. No other module opens a file.
import io
import ./commands { Name }
import ./season { Season }
import ./season_file

const folder: Path = "seasons"
const extension = ".stall"

// How long a command waits for other games, in all.
const max_wait = 5s

// A season's file, and what this game last saw in it.
pub type Slot { pub readonly name: Name, contents: Text }

pub type SaveFailure = name_taken | not_written
pub type LoadFailure = no_such_season | unreadable

fn path_of(name: Name) -> Path { "{folder}/{name}{extension}" }

// These are sorted without their extension, so that "a" comes before "a-b".
pub fn names() -> List<Name> {
  claim never uses files except [files.read]

  files = io.list_names(folder) catch io.Error { reason: :missing | :not_folder, .. } { return [] }
  files.filter_map(file => Name.of(try file.strip_suffix(extension))).sorted()
}

// Never replaces a file, even one that another game makes at the same moment.
pub fn create(name: Name, season: Season) -> Slot {
  slot = Slot { name, contents: season_file.encode(season) }
  is_created = slot.save_if_free() catch _ { fail SaveFailure.not_written }
  if not is_created { fail SaveFailure.name_taken }
  slot
}

fn Slot.save_if_free(self) -> Bool {
  path = path_of(@name)
  io.make_folders(folder)
  deadline = Clock.monotonic() + max_wait
  _lock = io.lock("{folder}/", wait: max_wait)
  if io.exists(path) { return false }
  time_left = (deadline - Clock.monotonic()).clamp(0s, max_wait)
  io.save_new(path, @contents, wait: time_left) catch e {
    if e.reason is :exists { return false }

    // A disk can fail after the file has its name. The lock says that no other game made it.
    if @is_unchanged() { io.remove(path) }
    fail e
  }

  true
}

pub fn load(name: Name) -> (Season, Slot) {
  claim never uses files except [files.read]
  claim if succeeds { result.1.name == name }

  found = read_season(path_of(name)) catch _ { fail LoadFailure.unreadable }
  (season, contents) = found else fail LoadFailure.no_such_season
  (season, Slot { name, contents })
}

// Returns none if nothing has that name.
fn read_season(path: Path) -> (Season, Text)? {
  if io.exists(path) { season_file.decode(open_plain_file(path)) } else { none }
}

// A pipe would make the game wait, and a link could lead to another season's file.
fn open_plain_file(path: Path) -> io.File {
  if io.stat_no_follow(path)?.kind != :file { fail io.error(path, :not_file) }
  io.open(path)
}

// Replaces the file in one step, unless it has changed. Games take turns, so if two have loaded the
// same season, only the first to move keeps it.
pub fn Slot.write(edit self, season: Season) {
  claim never uses files except [io.update]
  claim @name == old @name
  claim if succeeds {
    @contents == season_file.encode(season) and io.update returned _
  }

  contents = season_file.encode(season)
  io.update(path_of(@name), max_bytes: contents.size, wait: max_wait, found => {
    if found != @contents.bytes { fail io.error(path_of(@name), :changed) }
    copy contents.bytes
  })

  @contents = contents
}

pub fn Slot.is_unchanged(self) -> Bool {
  found = open_plain_file(path_of(@name)).read_all(@contents.size) catch _ { return false }
  found == @contents.bytes
}
