// How much a folder holds.
import json { RawJson }

pub type FileSize = Int where it >= 0

// What's beneath a folder, or a change in that. Bytes add up in 128 bits, so that sums are exact
// whatever sizes agents report.
pub data Total { bytes: i128 = 0, files: Int = 0 }

pub fn Total.plus(self, other: Total) -> Total {
  Total { bytes: @bytes + other.bytes, files: @files + other.files }
}

pub fn Total.minus(self, other: Total) -> Total {
  Total { bytes: @bytes - other.bytes, files: @files - other.files }
}

// JSON would otherwise put an i128 in quotes.
pub fn json_number(bytes: i128) -> RawJson {
  RawJson.read_json(bytes.text()) else panic("an integer is JSON")
}
