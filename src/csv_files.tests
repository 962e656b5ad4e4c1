// Writes the plainest stall and vendor files, so that a test only has to give their rows.

pub const stall_heading = "stall,frontage,power,water,neighbors"
pub const vendor_heading = "vendor,sells,frontage,power,water,seniority,prefers"

fn csv_file(heading: Str, more_columns: [Str], rows: [Str]) -> Text {
  heading + more_columns.map(column => ",{column}").join("") + rows.map(row => "\n{row}").join("")
}

pub fn stall_file(rows: [Str], more_columns: [Str] = []) -> Text {
  csv_file(stall_heading, more_columns, rows)
}

pub fn vendor_file(rows: [Str], more_columns: [Str] = []) -> Text {
  csv_file(vendor_heading, more_columns, rows)
}
