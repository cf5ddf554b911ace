// A report's table, for a terminal or a spreadsheet.
import csv
import unicode
import ./money { Money }

// Each line has some words, such as an asset's id, and then some amounts.
pub data Sheet {
  word_headings: List<Text>,
  amount_headings: List<Text>,
  name_columns: List<Int> = [0],  // Ids and classes, which a spreadsheet mustn't read as numbers.
  lines: List<Line> = [],
}

pub data Line { words: List<Text>, amounts: List<Money> }

pub fn Sheet.with_total(self) -> Sheet {
  total = Line {
    words: List.filled_by(
      @word_headings.size,
      column => Text(if column == 0 { "Total" } else { "" }),
    ),
    amounts: List.filled_by(
      @amount_headings.size,
      column => @lines.sum(line => line.amounts[column]),
    ),
  }

  Sheet { ..self, lines: @lines + [total] }
}

pub fn Sheet.text(self) -> Text {
  alignments = List.filled(@word_headings.size, unicode.Align.left)
    + List.filled(@amount_headings.size, unicode.Align.right)
  var rows: List<List<Text>> = [@word_headings + @amount_headings]
  for line in @lines {
    rows.push(line.words + line.amounts.map(amount => amount.text().with_commas()))
  }

  unicode.format_table(rows, alignments)
}

pub fn Sheet.csv(self) -> Text {
  formats = List.filled_by(@word_headings.size, column => if @name_columns.has(column) {
    csv.ColumnFormat.words
  } else {
    :general
  })

  var writer = csv.Writer.for_people(',', formats, line_ending: :lf)
  writer.write_row(@word_headings + @amount_headings)
  for line in @lines {
    writer.write_row(line.words + line.amounts.map(amount => amount.text()))
  }

  // Excel needs a byte-order mark to read anything beyond ASCII.
  text = writer.take_text()
  if text.is_ascii() { text } else { "\u{feff}{text}" }
}
