// The row that a dialog is open for. A dialog that's drawn inside its row would close whenever
// someone else's change moved that row to another lane or page, so the whole list keeps this.
pub helper open_row<T: Copy + Owned>(rows: List<T>, id_of: fn(T) -> Text) {
  var id: Text? = none
  pub live row: T? = copy rows.first_where(row => id_of(row) == @id)

  // Otherwise the dialog would open by itself if the row came back.
  task close_with_the_row {
    run while @row is none

    @id = none
  }

  pub fn open(row_id: Str) { @id = row_id }

  pub fn close() { @id = none }
}
