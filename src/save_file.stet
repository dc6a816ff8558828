// The file that holds a game's record. It's only ever replaced whole, and never once something else
// has been put in it.
import file_changes
import file_details
import io
import ./record { Record }

pub type SaveFile {
  name: Text,  // as the player gave it
  path: Path,

  // What this game last found or saved there, and what it has tried to save since. A write that
  // fails may still have landed.
  own_contents: List<List<u8>>,
}

// Fails if anything has that name already.
pub fn SaveFile.create(name: Str, path: Path, record: Record) -> SaveFile {
  claim before io.save_new(to, contents, _) { to == path and contents == record.text().bytes }
  claim if succeeds {
    io.save_new returned _
      and result.path == path
      and result.own_contents == [record.text().into_bytes()]
  }

  text = record.text()
  io.save_new(path, text)
  SaveFile.holding(name, path, text)
}

// Takes on a file that these contents were read from.
pub fn SaveFile.holding(name: Str, path: Path, contents: [u8]) -> SaveFile {
  SaveFile { name, path, own_contents: [copy contents] }
}

fn SaveFile.update(edit self, record: Record) {
  // It writes only the whole record, only to its own path, and only over what's this game's own.
  claim before file_changes.Snapshot.replace_if_unchanged(seen, to, contents, _) {
    to == old @path
      and contents == record.text().bytes
      and if seen.bytes is some(found) { (old @own_contents).has(found) }
  }

  claim @path == old @path
  claim every contents in @own_contents {
    (old @own_contents).has(contents) or contents == record.text().bytes
  }

  // It succeeds only if the record was there already, or has been written.
  claim if succeeds {
    file_changes.Snapshot.replace_if_unchanged returned _
      or (last file_changes.snapshot(from, _) returned seen
        and from == @path
        and seen.bytes is some(found)
        and found == record.text().bytes)
  }

  // A record may have come from a pipe, and a second read of that could wait forever.
  if io.stat(@path) is some(stat) and stat.kind is not :file { fail io.error(@path, :not_file) }
  wanted = record.text().into_bytes()
  seen = file_changes.snapshot(@path)
  if seen.bytes != wanted {
    if seen.bytes is some(found) and not @own_contents.has(found) { fail io.error(@path, :changed) }
    @own_contents.push_unique(wanted)
    seen.replace_if_unchanged(@path, wanted)
  }

  @own_contents = [wanted]
}

// What the player is to be told, and whether the game is now in a file that's up to date.
pub data Outcome { notices: List<Text>, is_saved: Bool }

// Carries out a `save NAME`, if one was typed, and then brings the game's file up to date.
pub fn save(edit file: SaveFile?, record: Record, new_name: Text?) -> Outcome {
  claim keep.calls.size == 1
  claim last keep(_, kept) returned failure
    and kept == record
    and result.is_saved == (file is not none and failure is none)

  var notices = List<Text>()
  if new_name is some(name) { notices.push(save_as(edit file, name, record)) }
  failure = keep(edit file, record)
  if failure is some(notice) { notices.push_unique(notice) }
  Outcome { notices, is_saved: file is not none and failure is none }
}

// Brings the game's file up to date, if it has one. Returns what to say if that fails.
fn keep(edit file: SaveFile?, record: Record) -> Text? {
  claim if old file is not none and result is none {
    any SaveFile.update(_, saved) returned _ { saved == record }
  }

  edit present = file else return none
  present.update(record) catch _ { return cant_save(present.name) }
  none
}

// Gives the game a file in the current folder, and returns the answer.
fn save_as(edit file: SaveFile?, name: Str, record: Record) -> Text {
  if not is_good_name(name) { return cant_save(name) }
  switch_to(edit file, name, record) catch e {
    return if e.reason is :exists | :changed { "{name} already exists." } else { cant_save(name) }
  }

  "Saved to {name}."
}

fn is_good_name(name: Str) -> Bool {
  name.get(0) is some('a'..='z' | 'A'..='Z' | '0'..='9')
    and name.bytes.all(byte => byte is 'a'..='z' | 'A'..='Z' | '0'..='9' | '.' | '-' | '_')
}

fn switch_to(edit file: SaveFile?, name: Str, record: Record) {
  path: Path = "./{name}"
  if edit file is some(present) {
    if name == present.name { return present.update(record) }

    // A name that can't be looked up isn't known to be this game's, so it has to be free.
    if io.is_same_file(path, present.path) catch _ { false } {
      present.update(record)

      // A symbolic link follows later saves, but a hard link would be left behind.
      if file_details.metadata(path, follow: false)?.kind == :file {
        (present.name, present.path) = (name, path)
      }

      return
    }
  }

  file = SaveFile.create(name, path, record)
}

fn cant_save(name: Str) -> Text { "Can't save to {name}." }
