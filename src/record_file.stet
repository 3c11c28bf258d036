// The record on disk, which belongs to one run from its start to its end.
import io
import ./batch { Specimen }
import ./ledger { Ledger }
import ./locked_file { LockedFile }
import ./record { Record }

pub type RecordFile { pub readonly known: Record, file: LockedFile }

pub data Unsaved { cause: io.Error }

pub fn open(path: Path) -> RecordFile {
  var file = locked_file.open(path)
  text = file.text()
  known = record.parse(text)

  // Only a save shows that saving works, and that has to be known before anything is measured.
  file.save(if text.is_empty() { known.text() } else { text })
  RecordFile { known, file }
}

// It works after Ctrl-C too. `specimens` are the ledger's parts.
pub fn RecordFile.save(edit self, specimens: [Specimen], ledger: Ledger) {
  @known.update(specimens, ledger)
  as_cleanup(() => @file.save(@known.text())) catch io.Error(cause) { fail Unsaved { cause } }
}
