// Saves several files in a folder, so that a failure leaves them all as they were.
import file_details
import io

// The save failed, and then so did putting the old files back. Their backups are left in place.
pub data NotRestored { cause: io.Error }

// `announce` is called once every file is in place. If it fails, the save is undone too.
pub fn save_together<E>(path: Path, files: [(Str, Text)], announce: fn() fails E) {
  folder = io.Folder.open_or_create(path)

  // Runs take turns, if the disk has locks, so that one can't undo the other's work.
  _lock = some(folder.lock()) catch io.Error { reason: :unsupported, .. } { none }

  // A run that was killed may have left some.
  remove_spares(folder, files)

  var backed_up = List<Str>(), replaced = List<Str>()
  {
    for (name, text) in files {
      if folder.stat(name) is not none {
        back_up(folder, name)
        backed_up.push(name)
      }

      folder.stage(name, text, at: draft_of(name))
    }

    for (name, _) in files {
      replaced.push(name)  // A rename that fails may still have happened.
      folder.rename(draft_of(name), name)
    }

    announce()
  } catch e {
    restore(folder, replaced, backed_up) catch cause { fail NotRestored { cause } }
    remove_spares(folder, files)
    fail e
  }

  remove_spares(folder, files)
}

fn draft_of(name: Str) -> Text { ".bounce-new-{name}" }
fn backup_of(name: Str) -> Text { ".bounce-old-{name}" }

fn back_up(folder: io.Folder, name: Str) {
  // This refuses a link, a pipe or a read-only file, any of which a rename would replace.
  _ = folder.open_to_write(name, create: false, durable: false)

  // Not every disk has hard links.
  file_details.make_hard_link_in(folder, name, at: backup_of(name)) catch _ {
    folder.stage(name, folder.read(name), at: backup_of(name))
  }
}

// This syncs nothing, since a disk that can't sync may be why the save failed.
fn restore(folder: io.Folder, names: [Str], backed_up: [Str]) {
  for name in names {
    if folder.exists(draft_of(name)) { continue }  // Its rename didn't happen.
    if backed_up.has(name) {
      folder.rename(backup_of(name), name, durable: false)
    } else {
      folder.remove(name, durable: false)
    }
  }
}

// A draft or a backup that won't go doesn't change how the save went. The next run tries again.
fn remove_spares(folder: io.Folder, files: [(Str, Text)]) {
  for (name, _) in files {
    for spare in [draft_of(name), backup_of(name)] {
      folder.remove(spare, durable: false) catch _ {}
    }
  }
}
