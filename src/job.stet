// What a run was asked to do, and what it found out about the files. None of it ever changes.
import ./removal { Unchecked }

pub data Job {
  names: Set<Text>,  // of the wrappers, as the user gave them
  may_fold: Bool,
  conditional_files: Set<Text>,  // the names of those that other builds leave out
  unchecked: Unchecked,
}
