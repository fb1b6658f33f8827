// A scarf's own file in the working folder.
//
// The program holds a lock on that very file, which ends with the program however that ends. Each
// new version is written under a hidden name, and locked before it takes the old one's place.
import io
import ./parcel { Flaw, Parcel, heading }

pub const extension = ".scarf"

// A file that this program has read or written, and has locked.
type Held { file: io.File, contents: List<u8>, is_durable: Bool }

pub type Shelf {
  stem: Text,
  // Which of winter, winter-2 and so on the file is. It means nothing until one is held.
  number: Size = 1,
  held: Held? = none,
}

pub data InUse {}

// Returns a shelf with no file yet. The scarf will go to the first free name.
pub fn Shelf.new(stem: Str) -> Shelf { Shelf { stem } }

fn numbered(stem: Str, number: Size) -> Text {
  if number == 1 { stem } else { "{stem}-{number}" }
}

fn path_of(name: Str) -> Path {
  file_name = name + extension
  "./{file_name}"
}

fn Shelf.path(self, number: Size) -> Path { path_of(numbered(@stem, number)) }

// Returns the scarf's name, without the extension, once it has a file.
pub fn Shelf.name(self) -> Text? {
  if @held is none { none } else { numbered(@stem, @number) }
}

// Returns the scarf that has this name, or none if there's no such file.
pub fn take_up(name: Str) -> (Shelf, Parcel)? {
  // A file is left alone, whether it's taken up or refused.
  claim never uses files except [files.read, io.File.lock, io.open_to_write]
  claim before io.open_to_write(_, create, _) { not create }

  path = path_of(name)
  found = try io.stat_no_follow(path)
  if found.kind is not :file { fail Flaw.not_a_scarf }
  file = io.open(path)
  lock_if_unused(file, path) catch io.Error { reason: :busy, .. } { fail InUse {} }

  // If the lock was free only because a newer version has the name, that one's locked.
  if not has_name(file, path) { fail InUse {} }

  // Some other file may be too large to read.
  if file.read_exact(0, heading.size) != heading.bytes { fail Flaw.not_a_scarf }
  contents = file.read_all()
  saved = parcel.unpack(contents)
  (Shelf { stem: name, held: Held { file, contents, is_durable: true } }, saved)
}

// Only a shared lock can be kept, since a file that's open for writing can't be swapped. So an
// exclusive one is taken for a moment first, which fails if any program has the other kind.
fn lock_if_unused(file: io.File, path: Path) {
  writable = io.open_to_write(path, create: false) catch e {
    if e.reason is not :denied | :read_only { fail e }

    // There's no telling who else has it open, but this program can't change it.
    return file.lock(0s, shared: true)
  }

  writable.lock(0s)
  writable.lock(0s, shared: true)
  file.lock(0s, shared: true)
}

// Puts a new scarf away under just this name.
pub fn cast_on(name: Str, packed: [u8]) -> Shelf {
  claim io.swap never called and io.rename never called
  claim if succeeds { io.sync_parent returned _ }

  path = path_of(name)
  fresh = create(path, packed) else fail io.error(path, :exists)
  var shelf = Shelf.new(name)
  shelf.adopt(1, fresh)
  shelf
}

// Writes the scarf to its own file, unless that has it already. If something else has the name, it
// goes to the next free one.
pub fn Shelf.put_away(edit self, packed: [u8]) {
  // No file is written in place. All that's written is this scarf, under a hidden name.
  claim never uses files except [
    files.read,
    io.File.lock,
    io.open_to_write,
    io.stage,
    io.rename_new,
    io.sync_parent,
    io.swap,
    io.rename,
    io.remove,
  ]
  claim before io.open_to_write(_, create, _) { not create }
  claim before io.stage(_, written, _, durable) { written == packed and durable }

  // Only a file that was just found to be the scarf's own is replaced, or moved to be checked
  // again.
  claim before io.rename(_, path, _) { last Held.is_at(_, path) returned true }
  claim before io.swap(_, path, _) {
    last Held.is_at(_, path) returned true or io.swap(_, path) returned true
  }

  // It only succeeds once the scarf is in its file, and that has been synced.
  claim if succeeds {
    @held is some(held) and held.contents == packed and held.is_durable
  }

  // A file that has been given the name is always adopted, which syncs that name.
  claim after create returned some(_) { Shelf.adopt called }
  claim after Held.replace returned some(_) { Shelf.adopt called }

  if @held is some(held) and held.is_at(@path(@number)) {
    if held.is_durable and held.contents == packed { return }

    // It may be deleted meanwhile.
    {
      if take held.replace(@path(@number), packed) is some(fresh) { return @adopt(@number, fresh) }
    } catch io.Error { reason: :missing, .. } {}
  }

  var number = @number
  loop {
    path = @path(number)
    if not io.exists(path) and take create(path, packed) is some(fresh) {
      return @adopt(number, fresh)
    }

    number += 1
  }
}

fn has_name(file: io.File, path: Path) -> Bool {
  io.stat_no_follow(path) is some(found) and found.is_same_file(file.stat())
}

// Returns whether this very file is there, and nothing has changed it.
fn Held.is_at(self, path: Path) -> Bool {
  has_name(@file, path) and @file.size() == @contents.size and @file.read_all() == @contents
}

// Makes a new file for the scarf. Returns none if the name is taken, and leaves that file there.
fn create(path: Path, packed: [u8]) -> Held? {
  // Nothing is removed but the draft.
  claim before io.remove(removed, _) { io.stage(at: removed) returned _ }
  claim io.swap never called

  // A draft gets the owner and permissions of the first path. Naming the draft itself, which
  // doesn't exist yet, gives it the usual ones, even if another file has just arrived at `path`.
  draft = draft_path()
  io.stage(draft, packed, at: draft)
  place_draft(draft, packed, () => move_if_free(draft, path))
}

// Writes a new version of this file. Returns none if another has taken its place, and leaves that
// one there.
fn Held.replace(self, path: Path, packed: [u8]) -> Held? {
  // Nothing is removed but the draft, or the scarf's own last version.
  claim before io.remove(removed, _) {
    last Held.is_at(_, removed) returned true
      or io.stage(at: removed) returned _ and not io.swap(removed) called
  }

  // A rename would go ahead even if the file was made read-only.
  _ = io.open_to_write(path, create: false)

  // The new version keeps the old one's owner and permissions.
  draft = draft_path()
  io.stage(path, packed, at: draft)
  place_draft(draft, packed, () => @give_way(draft, path))
}

// Makes a file that was just written the scarf's own. It stays so even if its name then can't be
// made to last.
fn Shelf.adopt(edit self, number: Size, take fresh: Held) {
  claim if succeeds { io.sync_parent returned _ }

  (@number, @held) = (number, fresh)
  io.sync_parent(@path(number))
  if edit @held is some(held) { held.is_durable = true }
}

fn draft_path() -> Path {
  file_name = ".scarf-{Random.below(1 << 62).hex(16)}~"
  "./{file_name}"
}

// Locks the draft, and has `move` give it its name. It's discarded if that fails or returns false.
fn place_draft(draft: Path, packed: [u8], move: fn() -> Bool fails io.Error) -> Held? {
  fresh = lock_draft(draft, packed)
  is_placed = move() catch e {
    fresh.discard(draft)
    fail e
  }

  if is_placed { return fresh }
  fresh.discard(draft)
  none
}

fn lock_draft(draft: Path, packed: [u8]) -> Held {
  {
    file = io.open(draft)
    file.lock(0s, shared: true)
    Held { file, contents: packed, is_durable: false }
  } catch e {
    io.remove(draft, durable: false) catch _ {}  // `e` is the failure to report.
    fail e
  }
}

fn move_if_free(draft: Path, path: Path) -> Bool {
  io.rename_new(draft, path, durable: false) catch io.Error { reason: :exists, .. } { return false }
  true
}

// Puts the draft in this file's place. Another file could have got there at any moment, so the two
// are swapped, and swapped back unless what came out is this one.
fn Held.give_way(self, draft: Path, path: Path) -> Bool {
  if not @is_at(path) { return false }
  if not io.swap(draft, path, durable: false) {
    // Some shared folders can't swap, and have only the check above.
    io.rename(draft, path, durable: false)
    return true
  }

  is_own = @is_at(draft) catch e {
    _ = io.swap(draft, path)
    fail e
  }

  if is_own { @discard(draft) } else { _ = io.swap(draft, path) }
  is_own
}

// Removes this file if it has the hidden name. If that fails, it only takes up room.
fn Held.discard(self, draft: Path) {
  {
    if @is_at(draft) { io.remove(draft, durable: false) }
  } catch _ {}
}
