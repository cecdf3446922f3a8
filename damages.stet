// The ways in which a disk can fail to recover. README.md says what each means to a caller.

pub type Damage = not_a_log | bad_header | truncated | bad_checksum | bad_entry(offset: Size)

pub Damage is Shown {
  fn text(self) -> Text {
    match self {
      :not_a_log => "the disk doesn't hold a log"
      :bad_header => "the log's header is damaged"
      :truncated => "the end of the log is missing"
      :bad_checksum => "the log's entries don't match their checksum"
      :bad_entry(offset) => "no store could have written the entry at byte {offset}"
    }
  }
}

// What the stages of recovery report. They count from the first entry, wherever that is on the
// disk.
pub data BadEntry { offset: Size }
