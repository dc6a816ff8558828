// The file that holds a game's record. It's only ever replaced whole, and never once something else
// has been put in it.
import file_changes
import io
import ./record { Record }

pub type SaveFile {
  name: Text,  // as the player gave it
  path: Path,

  // What this game last found or saved there, and what it has tried to save since. A write that
  // fails may still have landed.
  own_contents: List<List<u8>>,
}

// Fails if anything has that name already.
pub fn SaveFile.create(name: Str, path: Path, record: Record) -> SaveFile {
  text = record.text()
  io.save_new(path, text)
  SaveFile.holding(name, path, text)
}

// Takes on a file that these contents were read from.
pub fn SaveFile.holding(name: Str, path: Path, contents: [u8]) -> SaveFile {
  SaveFile { name, path, own_contents: [copy contents] }
}

fn SaveFile.update(edit self, record: Record) {
  wanted = record.text().into_bytes()
  seen = file_changes.snapshot(@path)
  if seen.bytes != wanted {
    if seen.bytes is some(found) and not @own_contents.has(found) { fail io.error(@path, :changed) }
    @own_contents.push_unique(wanted)
    seen.replace_if_unchanged(@path, wanted)
  }

  @own_contents = [wanted]
}

// Brings the game's file up to date, if it has one. Returns what to tell the player.
pub fn keep(edit file: SaveFile?, record: Record) -> List<Text> {
  edit present = file else return []
  present.update(record) catch _ { return [cant_save(present.name)] }
  []
}

fn cant_save(name: Str) -> Text { "Can't save to {name}." }
