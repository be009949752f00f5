// Where the operator is in the file, and how she moves. This module knows nothing about the screen.
import ./cursor { Cursor }
import ./dataset { Dataset }
import ./search/search { Search }

pub table Direction | step: Int | word: Str {
  forward           | 1         | "later"
  backward          | -1        | "earlier"
}

// What a number that the operator types stands for.
pub table Target | noun: Str {
  record         | "record"
  offset         | "file offset"
}

pub type Dialog =
  | help
  | go_to(target: Target, typed: Text)
  // `reason` says why the text that was last entered didn't work.
  | search(typed: Text, reason: Text)
  | report(typed: Text, reason: Text)

pub type App {
  // This is always one that the list has, given the filter and the search.
  pub readonly record: Size = 0,
  pub readonly is_filtered: Bool = false,
  // It's frozen because the app is copied at each key, and millions of records may have been found.
  pub readonly search: Frozen<Search>? = none,
  // The place in that record if it's open, or none if the list is showing.
  pub cursor: Cursor? = none,
  pub dialog: Dialog? = none,
  // Why the last key did nothing, or what else it did.
  pub notice: Text = "",
}

// The current record is in the file, and neither the filter nor a search of this file hides it.
pub spec fn App.is_in(self, file: Dataset) -> Bool {
  @record < file.records.count()
    and (not @is_filtered or file.invalid.has(@record))
    and if @search is some(current) { current.is_of(file) and current.found.has(@record) }
}

// The current record has just been opened, on its own outline.
spec fn App.is_newly_open(self, file: Dataset) -> Bool {
  (rows, record) = (file.rows(@record), file.records.get(@record))
  current = @search else return @cursor == Cursor.new(rows)
  current.criteria[0].first_row(rows, record, file.chars) is some(start)
    and @cursor == Cursor.new(rows, start)
}

// The records that the list has, from top to bottom.
spec fn App.listed(self, file: Dataset) -> [Int] {
  if @is_filtered { return @invalid(file) }
  if @search is some(current) { current.found } else { range_list(0, file.records.count()) }
}

// The invalid records that the filter, n, p and a report keep to.
pub fn App.invalid(self, file: Dataset) -> [Size] {
  claim if @is_in(file) {
    every index in 0..file.records.count() {
      result.has(index) == (file.invalid.has(index) and (@search?.found.has(index) else true))
    }
  }

  if @search is some(current) { current.invalid } else { file.invalid }
}

// The list's records, or none if it has them all.
fn App.shortlist(self, file: Dataset) -> [Size]? {
  if @is_filtered { return @invalid(file) }
  if @search is some(current) { current.found[..] } else { none }
}

pub fn App.new() -> App {
  claim result.record == 0 and not result.is_filtered and result.search is none

  App {}
}

// How many records the list has, given the filter and the search.
pub fn App.list_size(self, file: Dataset) -> Size {
  claim result == @listed(file).size

  @shortlist(file)?.size else file.records.count()
}

pub fn App.record_at(self, file: Dataset, position: Size) -> Size {
  require position < @list_size(file)
  claim result == @listed(file)[position]

  if @shortlist(file) is some(indexes) { indexes[position] } else { position }
}

// Where the current record is in the list.
pub fn App.position(self, file: Dataset) -> Size {
  claim if @is_in(file) { @listed(file).get(result) == @record }

  if @shortlist(file) is some(indexes) { dataset.count_before(indexes, @record) } else { @record }
}

pub fn App.select(edit self, file: Dataset, position: Size) {
  require position < @list_size(file)
  claim @is_filtered == old @is_filtered
    and @search == old @search
    and @record == @listed(file)[position]
  claim if @search is none or (old self).is_in(file) { @is_in(file) }
  claim if @record != old @record and old @cursor is not none { @is_newly_open(file) }

  @move_to(file, @record_at(file, position))
}

fn App.move_to(edit self, file: Dataset, index: Size) {
  if index == @record { return }
  @record = index
  if @cursor is not none { @open(file) }
}

fn App.open(edit self, file: Dataset) { @cursor = @new_cursor(file) }

// In a search, a valid record opens at the field that passed the first test.
fn App.new_cursor(self, file: Dataset) -> Cursor {
  rows = file.rows(@record)
  current = @search else return Cursor.new(rows)
  start = current.criteria[0].first_row(rows, file.records.get(@record), file.chars)
  Cursor.new(rows, start else panic("the current record was found"))
}

// Goes one level in: from the list to a record, and on through its groups to a field's bytes.
pub fn App.descend(edit self, file: Dataset) {
  claim if old @cursor is none { @is_newly_open(file) }

  rows = file.rows(@record)
  if edit @cursor is some(place) { place.descend(rows) } else { @open(file) }
}

pub fn App.ascend(edit self, file: Dataset) {
  rows = file.rows(@record)
  if edit @cursor is some(place) and not place.ascend(rows) { @cursor = none }
}

// Goes from the bytes to the fields, or from the fields to the list.
pub fn App.back(edit self) {
  if edit @cursor is some(place) and not place.leave_bytes() { @cursor = none }
}

// Moves to the record that's next to this one in the list.
pub fn App.step(edit self, file: Dataset, direction: Direction) {
  claim if (old self).is_in(file) { @is_in(file) }
  claim @search == old @search
  claim if (old self).is_in(file) {
    @record == (@listed(file).get((old self).position(file) + direction.step) else old @record)
  }

  claim if @record != old @record and old @cursor is not none { @is_newly_open(file) }

  position = @position(file) + direction.step
  if 0 <= position < @list_size(file) {
    @select(file, position)
  } else {
    @notice = "There's no {direction.word} record in the list."
  }
}

// Moves to the next problem in the open record, or else to the next invalid record.
pub fn App.seek_problem(edit self, file: Dataset, direction: Direction) {
  claim if (old self).is_in(file) { @is_in(file) }
  claim @search == old @search

  // No invalid record is passed over.
  claim every index in @invalid(file) {
    not min(old @record, @record) < index < max(old @record, @record)
  }

  // From the list, it goes to an invalid record in that direction, if there is one.
  claim every index in @invalid(file) {
    if old @cursor is none and (index - old @record) * direction.step > 0 {
      @invalid(file).has(@record) and (@record - old @record) * direction.step > 0
    }
  }

  if @cursor?.anchor() is some(current) and @seek_in_record(file, current, direction) { return }

  position = match direction {
    :forward => dataset.count_before(@invalid(file), @record + 1)
    :backward => dataset.count_before(@invalid(file), @record) - 1
  }

  index = @invalid(file).get(position) else {
    @notice = "There's no {direction.word} problem."
    return
  }

  @move_to(file, index)

  // A record opens at its first problem, but going backward its last comes next.
  if direction is :backward { _ = @seek_in_record(file, file.rows(index).size, direction) }
}

// Returns whether the open record has a problem beyond that row.
fn App.seek_in_record(edit self, file: Dataset, start: Size, direction: Direction) -> Bool {
  rows = file.rows(@record)
  edit place = @cursor else return false
  var at = start + direction.step
  while 0 <= at < rows.size {
    if rows[at].problem is not none {
      place.land_on(rows, at)
      return true
    }

    at += direction.step
  }

  false
}

pub fn App.toggle_filter(edit self, file: Dataset) {
  claim if (old self).is_in(file) { @is_in(file) }
  claim @search == old @search
  claim if not @invalid(file).is_empty() { @is_filtered != old @is_filtered }

  if @invalid(file).is_empty() {
    @notice = if @search is none {
      "No record is invalid."
    } else {
      "No record that was found is invalid."
    }

    return
  }

  @is_filtered = not @is_filtered
  @select(file, min(@position(file), @list_size(file) - 1))
}

// Puts a search in force, or ends the one in force if the text is blank.
pub fn App.find(edit self, file: Dataset, typed: Str) {
  claim if (old self).is_in(file) { @is_in(file) }
  claim if fails { identical(self, old self) }
  claim if typed.is_blank() {
    succeeds and identical(self, App { ..old self, search: none })
  }

  claim if succeeds and not typed.is_blank() {
    @search?.text == typed
      and @cursor is none
      and @record == @listed(file)[0]
      and @is_filtered == (old @is_filtered and not @invalid(file).is_empty())
  }

  if typed.is_blank() {
    @search = none
    return
  }

  @search = Frozen.of(Search.new(file, typed))
  if @is_filtered and @invalid(file).is_empty() {
    @is_filtered = false
    @notice = "No record that was found is invalid, so the filter is off."
  }

  @cursor = none
  @record = @record_at(file, 0)
}

// Asks what to name a report, if the list has a problem to put in one.
pub fn App.start_report(edit self, file: Dataset) {
  claim identical(self, App { ..old self, dialog: @dialog, notice: @notice })
  claim @dialog == if @invalid(file).is_empty() { old @dialog } else { :report("", "") }

  if @invalid(file).is_empty() {
    @notice = "There's no problem to write."
  } else {
    @dialog = :report("", "")
  }
}

// Opens a record by its number, or a byte by its offset in the file. A failed batch gives one of
// those.
pub fn App.go_to(edit self, file: Dataset, target: Target, typed: Str) {
  claim if (old self).is_in(file) { @is_in(file) }

  // The search ends only if it didn't find the record.
  claim if old @search is some(current) and current.found.has(@record) { @search == old @search }

  // Any record can be opened, and so can any byte of the file.
  claim if target is :record
      and parse_number(typed) is some(number)
      and 1 <= number <= file.records.count() {
    @record == number - 1 and @is_newly_open(file)
  }

  claim if target is :offset
      and parse_number(typed) is some(offset)
      and offset < file.records.bytes.size {
    @cursor?.byte is some(byte)
      and byte < file.records.length
      and @record * file.records.length + byte == offset
  }

  length = file.records.length
  match (target, parse_number(typed)) {
    (:record, some(number)) if 1 <= number <= file.records.count() => @jump(file, number - 1)
    (:offset, some(offset)) if offset < file.records.bytes.size => {
      @jump(file, offset / length)
      rows = file.rows(@record)
      if edit @cursor is some(place) { place.move_to_byte(rows, offset % length) }
    }
    else => @notice = "There's no {target.noun} {typed}."
  }
}

// Turns the filter off, or ends the search, if it would hide the record.
fn App.jump(edit self, file: Dataset, index: Size) {
  if @search is some(current) and not current.has(index) {
    @search = none
    @notice = "The search has ended, since it didn't find record {index + 1}."
  }

  if not file.is_invalid(index) { @is_filtered = false }
  @record = index
  @open(file)
}

fn parse_number(typed: Str) -> Int? {
  text = typed.trim().lower_ascii()
  if text.strip_prefix("0x") is some(hex) { hex.parse_digits(16) } else { text.parse_digits(10) }
}
