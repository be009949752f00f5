// Where the operator is in the file, and how she moves. This module knows nothing about the screen.
import ./dataset { Dataset }

pub type App {
  // While the filter is on, this is always an invalid record.
  pub readonly record: Size = 0,
  pub readonly is_filtered: Bool = false,
  // Why the last key did nothing.
  pub notice: Text = "",
}

pub fn App.new() -> App { App {} }

// How many records the list has, given the filter.
pub fn App.list_size(self, file: Dataset) -> Size {
  if @is_filtered { file.invalid.size } else { file.records.count() }
}

pub fn App.record_at(self, file: Dataset, position: Size) -> Size {
  if @is_filtered { file.invalid[position] } else { position }
}

// Where the current record is in the list.
pub fn App.position(self, file: Dataset) -> Size {
  if @is_filtered { file.invalid_before(@record) } else { @record }
}

pub fn App.select(edit self, file: Dataset, position: Size) { @record = @record_at(file, position) }

pub fn App.toggle_filter(edit self, file: Dataset) {
  if file.invalid.is_empty() {
    @notice = "No record is invalid."
    return
  }

  @is_filtered = not @is_filtered
  @select(file, min(@position(file), @list_size(file) - 1))
}
