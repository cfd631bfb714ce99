// What a run that found a working set leaves in its records, for a later run to build on.
import bytes { Bytes }
import codec
import sha256
import ./records { Records }
import ./reuse
import ./startup { Criteria }
import ./trials { Trial }
import ./versions { Versions }

// What two runs have to share for one to build on the other. The folders are real paths, and
// `working_folder` is none if it has none.
pub data Setup is Bytes {
  installed: Text,
  working_folder: Text?,
  program: Text,
  arguments: List<Text>,
  variable: Text?,
  criteria: Criteria,
  watched: List<Text>,
}

// The name says whose notes they are, even if they're damaged.
fn Setup.file_name(self) -> Text { "notes-{codec.hex(sha256.sha256(bytes.encode(self))[..16])}" }

// Each trial ran with these versions, of whatever has one here.
data Notes { versions: Versions, trials: List<Trial> }

Notes is Bytes { is_saved = true }

const checksum_bytes = 32

fn encode(notes: Notes) -> List<u8> {
  body = bytes.encode(notes)
  concat([sha256.sha256(body), body])
}

fn decode(file: [u8]) -> Notes? {
  body = try file.slice(checksum_bytes, file.size)
  if not file.starts_with(sha256.sha256(body)) { return none }
  bytes.try_decode<Notes>(body)
}

pub fn save(records: Records, setup: Setup, versions: Versions, history: [Trial]) {
  notes = Notes { versions, trials: reuse.worth_noting(history) }
  records.save_notes(setup.file_name(), encode(notes))
}
