// Writes CSV that a spreadsheet will show as it was written.
import csv

// It lists no columns, since `write_row` chooses a format for each cell.
pub fn new() -> csv.Writer { csv.Writer.for_people(',') }

// `:words` marks formulas and what would change as a number, but not MAR1 or 1 PM. `:codes` marks
// any cell that has a digit, which would include bank-1, so it's kept for those that need it.
pub fn write_row(edit sheet: csv.Writer, cells: [Text]) {
  formats = cells.map(cell => if is_like_a_date(cell) { csv.ColumnFormat.codes } else { :words })
  sheet.write_row_with_nulls(cells, nulls: [], kinds: formats)
}

const not_letters = ascii_set_where(byte => not byte.is_letter())

const months: List<Text> = [
  "january", "february", "march", "april", "may", "june", "july", "august", "september", "october",
  "november", "december",
]

// Whether `cell` has digits and words, and every word could be part of a date or a time in English.
fn is_like_a_date(cell: Str) -> Bool {
  if not (cell.bytes.any(byte => byte.is_digit()) and cell.bytes.any(byte => byte.is_letter())) {
    return false
  }

  begins_with_number = cell.bytes[0].is_digit()
  cell.lower_ascii().split_in(not_letters).all(word => match word {
    "" => true
    "am" | "pm" => begins_with_number
    // As in 9 a, 9:30p and 2027-01-07T09:30, but not 1a or 101/T1.
    "a" | "p" | "t" => begins_with_number and (cell.has(':') or cell.has(' '))
    else => word.size >= 3 and months.any(month => month.starts_with(word))
  })
}
