// What can be wrong with a store's files, and the words that report it.

pub type Damaged =
  | file(path: Text)
  | missing(path: Text)
  | in_index(name: Text, cause: Damaged)  // that damaged or missing file is a page of this index
  // Only `verify` finds these two, where every file is whole but holds the wrong lines.
  | wrong_ids
  | wrong_entries(index_name: Text)

pub Damaged is Shown {
  fn text(self) -> LogLine {
    match self {
      :file(path) => "{path} is damaged"
      :missing(path) => "{path} is missing"
      :in_index(name, cause) =>
        "{cause}. It belongs to the index {name}, and drop-index loses no lines"
      :wrong_ids => "the history has ids that are missing, repeated or out of place"
      :wrong_entries(name) => "the index {name} doesn't agree with the history"
    }
  }
}
