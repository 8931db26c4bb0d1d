// Saves a build's documents so that, wherever it stops, they're never beside another build's, whose
// question numbers may differ.
import file_changes { SaveOptions }
import io
import ./documents { Document }

pub fn would_replace(path: Path, file: Path) -> Bool {
  documents.all_names().any(name => io.is_same_file(file, "{path}/{name}"))
}

pub fn replace_documents(path: Path, made: [Document]) {
  folder = io.Folder.open_or_create(path)
  _lock = folder.lock()
  stage_and_replace(folder, made)
}

// On the way in, each document is written under a hidden name. Then all the old ones are removed,
// and on the way out, each gets its real name. They can't share a batch, since one that grows large
// is put in place early.
fn stage_and_replace(folder: io.Folder, unwritten: [Document]) {
  document = unwritten.first() else {
    for name in documents.all_names() { folder.remove(name) }
    return
  }

  file_changes.save_many(batch => {
    batch.stage(folder, document.name, SaveOptions { mode: 0o666 }, add => add(document.pdf))
    stage_and_replace(folder, unwritten[1..])
  })
}
