// Saves rows as a file that a spreadsheet can open.
import browser
import csv

// The first row is the headings. A cell can't be run as a formula, whoever typed it.
pub fn download_sheet(name: Str, rows: [List<Text>]) {
  var sheet = csv.Writer.for_people(',')
  for row in rows { sheet.write_row(row) }

  // Excel needs the mark to read the file as UTF-8.
  Files.download(File(["\u{feff}{sheet.take_text()}"], "{name}.csv"))
}
