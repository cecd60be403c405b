// Keeps each branch's state in a JSON file of its own.
import codec
import io
import json
import sha256
import ./branches { Branch }
import ./delivery { StateFile }

// Capitals are escaped too, since some disks don't tell `Fix` from `fix`.
const unescaped = ascii_set_where(c => c is 'a'..='z' | '0'..='9' | '-' | '_' | '.')

// This leaves room in a file name's 255 bytes for a hash and an extension.
const max_stem_bytes = 150

// A branch's file. Other runs on that branch wait until this is dropped.
pub type BranchFile { path: Path, lock: io.Lock }

pub data Damaged { message: Text }

pub fn open(folder: Path, branch: Str) -> BranchFile {
  stem = file_stem(branch)
  io.make_folders(folder)
  BranchFile { path: "{folder}/{stem}.json", lock: io.lock("{folder}/{stem}.lock") }
}

fn file_stem(branch: Str) -> Text {
  escaped = branch.percent_encode(unescaped)
  if escaped.size <= max_stem_bytes { return escaped }
  "{escaped.first_bytes(max_stem_bytes)}~{codec.hex(sha256.sha256(branch))}"
}

// A file that can't be read is an error, since starting afresh would repeat a breach mail.
pub fn BranchFile.load(self) -> Branch {
  saved = io.read(@path) catch io.Error { reason: :missing, .. } { return Branch.new() }
  json.decode_saved<Branch>(saved) catch e { fail Damaged { message: "{@path} is damaged: {e}" } }
}

pub BranchFile is StateFile {
  fn save(self, branch: Branch) -> StateFile.save {
    io.save(@path, json.encode(branch) + "\n") catch e { return :failed("{e}") }
    :saved
  }
}
