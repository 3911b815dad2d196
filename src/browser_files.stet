// The files that Windows and macOS leave in any folder that someone looks at.
import io

pub const names: List<Text> = [".DS_Store", "Thumbs.db", "desktop.ini"]

pub fn is_one(path: Str, stat: io.Stat) -> Bool { stat.kind is :file and is_named(path) }

pub fn is_named(path: Str) -> Bool {
  (before, after) = path.cut_last('/')
  names.any(name => name.equals_no_case_ascii(after else before))
}

test is_named {
  ".DS_Store"       => true
  "A/B/THUMBS.DB"   => true
  "dEsKtOp.InI"     => true
  "Thumbs.db.txt"   => false
  "Thumbs.db/notes" => false
  "A/ehthumbs.db"   => false
  "._.DS_Store"     => false
  "DS_Store"        => false
  "deſktop.ini"     => false
}
