// Why the saved file can't be used.
import io

// It's reported after the file's name.
pub data Problem { reason: Text }

// What the game was trying to do when the disk refused.
pub table Step | words: Str {
  read_file    | "read it"
  write_file   | "write it"
  make_folder  | "make its folder"
  follow_link  | "follow its link"
  make_lock    | "make its lock"
  check_lock   | "check its lock"
}

pub fn cant(step: Step, e: io.Error) -> Problem {
  Problem { reason: "can't {step.words}: {e.reason}" }
}
