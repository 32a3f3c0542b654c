// The file that a voyage is kept in.
import io
import ./voyage { Voyage }

pub data ChangedElsewhere {}

pub type VoyageFile {
  path: Path,
  // What the file is known to hold, or none if a save that failed has left that in doubt.
  saved: Frozen<Voyage>?,
  // All that this program may have left in the file. A save that failed may still have happened.
  own_contents: List<Frozen<List<u8>>>,
}

// A file that is missing is a new voyage, and is created at the first change.
pub fn open(path: Path) -> (VoyageFile, Voyage) {
  // A file that is there, but can't be read as a voyage, is never taken for a new one.
  claim if succeeds {
    Voyage.from_file returned _ or any io.read(_, _) failed io.Error(e) { e.reason is :missing }
  }

  contents = io.read(path) catch io.Error { reason: :missing, .. } {
    return (VoyageFile { path, saved: Frozen.of(Voyage {}), own_contents: [] }, Voyage {})
  }

  voyage = Voyage.from_file(contents)
  (VoyageFile { path, saved: Frozen.of(voyage), own_contents: [Frozen.of(contents)] }, voyage)
}

pub fn VoyageFile.holds(self, voyage: Voyage) -> Bool {
  @saved is some(saved) and saved.value == voyage
}

// Fails with ChangedElsewhere, in place of overwriting what someone else has saved.
pub fn VoyageFile.save(edit self, voyage: Voyage) {
  if @holds(voyage) { return }
  contents = Frozen.of(voyage.to_file().into_bytes())
  @saved = none
  @own_contents.push_unique(contents)
  io.update(@path, wait: 1s, found => {
    if found is some(bytes) and not @own_contents.any(own => own.value == bytes) {
      fail ChangedElsewhere {}
    }

    contents.value
  })

  @saved = Frozen.of(voyage)
  @own_contents = [contents]
}
