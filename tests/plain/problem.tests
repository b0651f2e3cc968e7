// The one type that every call in the package fails with.

pub table Problem  | message: Str {
  bad_path         | "a path has to begin with /, and can't have . or .. in it"
  missing          | "there's no such file or folder"
  exists           | "that name is taken"
  not_a_folder     | "that's a file, and not a folder"
  not_a_file       | "that's a folder, and not a file"
  not_empty        | "the folder isn't empty"
  is_root          | "the root folder can't be made, moved, replaced or removed"
  into_itself      | "a folder can't be moved into itself"
  volume_full      | "the volume has too few free blocks"
  names_full       | "the volume has no room for more names: format it with more name_blocks"
  bad_layout       | "those sizes leave no room for the log, the names or the data"
  power_lost       | "the disk has lost power"
  damaged          | "the disk is damaged in a way that no crash explains"
  budget_too_small | "the budget is too small for a step to do anything: see least_budget"
}

Problem is Shown {
  fn text(self) -> Text { @message }
}
