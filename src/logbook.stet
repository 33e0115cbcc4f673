// Keeps the harvest on disk, so that the next run knows which rows and docks are spoken for, even
// by robots that it can't hear.
import bytes
import error
import io
import ./harvest { Harvest }

// The lock keeps a second keeper from giving orders out of the same folder.
pub type Logbook { file: Path, _lock: io.Lock }

pub fn Logbook.open(folder: Path) -> Logbook {
  io.make_folders(folder)
  lock = io.lock("{folder}/", 0s) catch io.Error { reason: :busy, .. } {
    fail error.other("another keeper is using {folder.display()}")
  }

  Logbook { file: "{folder}/harvest", _lock: lock }
}

// Returns none if nothing has been saved yet.
pub fn Logbook.load(self) -> Harvest? {
  saved = io.read(@file) catch io.Error { reason: :missing, .. } { return none }
  bytes.try_decode<Harvest>(saved) else fail error.other("{@file.display()} is damaged")
}

pub fn Logbook.save(self, harvest: Harvest) {
  claim before io.save(_, written, is_durable) { is_durable and written == bytes.encode(harvest) }
  claim if succeeds { io.save returned _ }

  io.save(@file, bytes.encode(harvest))
}

claim every harvest: Harvest { bytes.try_decode<Harvest>(bytes.encode(harvest)) == harvest }
