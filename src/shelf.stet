// The saved games in the current folder. No other module touches the disk. It goes through a
// Folder, which follows no link and opens no pipe, so a planted name can't lead to another file or
// hang.
import io
import ./game { Game }
import ./save_file

pub type Name = Text where is_name(it)

fn is_name(word: Str) -> Bool {
  1 <= word.size <= 20
    and word != "anyway"
    and word.bytes.all(byte => byte is 'a'..='z' | '0'..='9')
}

const extension = ".keeper"

fn file_name(name: Name) -> Text { "{name}{extension}" }

// The names that RESTORE could be given, whether or not their files can be read.
pub fn names() -> List<Name> {
  io.list_names(".").filter_map(file => Name.of(try file.strip_suffix(extension))).sorted()
}

pub type LoadError = missing | unreadable
pub type StoreError = name_taken | not_written | not_synced

pub fn load(name: Name) -> Game {
  contents = read_file(name) catch e {
    fail if e.reason is :missing { LoadError.missing } else { LoadError.unreadable }
  }

  save_file.decode(contents) else fail LoadError.unreadable
}

// Whether RESTORE would give this game, though the bytes may differ. A file that's missing or can't
// be read has no game that anyone can count on.
pub fn loads_as(name: Name, game: Game) -> Bool {
  (load(name) == game) catch _ { false }
}

fn read_file(name: Name) -> List<u8> {
  io.Folder.open_to_read(".").read(file_name(name), max_bytes: save_file.max_size)
}

pub fn store(name: Name, game: Game, may_replace: Bool) {
  // It writes no file but the one that's named, and unless it may replace that, only a new one or
  // one that holds this very game already.
  claim before io.Folder.save(_, file, _, _, _) {
    file == "{name}.keeper" and (may_replace or last has_exact_bytes returned true)
  }

  claim before io.Folder.save_new(_, file, _, _, _) { file == "{name}.keeper" }
  claim never uses files except [
    files.read,
    io.Folder.open_to_edit,
    io.Folder.save,
    io.Folder.save_new,
  ]

  contents = save_file.encode(game) else fail StoreError.not_written
  was_in_place = has_exact_bytes(name, contents)
  write_file(name, contents, may_replace) catch e {
    if e.reason is :exists and not may_replace { fail StoreError.name_taken }
    if was_in_place or not has_exact_bytes(name, contents) { fail StoreError.not_written }

    // Only the last step failed, which is to sync the folder. It's too late to keep the old file,
    // and a power cut could still undo the new one, so it's written again.
    write_file(name, contents, may_replace: true) catch _ { fail StoreError.not_synced }
  }
}

fn has_exact_bytes(name: Name, contents: [u8]) -> Bool {
  (read_file(name) == contents) catch _ { false }
}

fn write_file(name: Name, contents: [u8], may_replace: Bool) {
  folder = io.Folder.open_to_edit(".")
  file = file_name(name)
  if may_replace { return folder.save(file, contents) }

  // Looking first means that a refusal writes nothing at all. `save_new` settles any race.
  if folder.exists(file) { fail folder.error(file, :exists) }
  folder.save_new(file, contents)
}
