// Writes the plainest stall and vendor files, so that a test only has to give their rows.

pub const stall_heading = "stall,frontage,power,water,neighbors"
pub const vendor_heading = "vendor,sells,frontage,power,water,seniority,prefers"

fn csv_file(heading: Str, more_columns: [Str], rows: [Str]) -> Text {
  heading + more_columns.map(column => ",{column}").join("") + rows.map(row => "\n{row}").join("")
}

pub fn stall_file(rows: [Str], more_columns: [Str] = []) -> Text {
  csv_file(stall_heading, more_columns, rows)
}

pub fn vendor_file(rows: [Str], more_columns: [Str] = []) -> Text {
  csv_file(vendor_heading, more_columns, rows)
}

// Two vendors who want stalls side by side, in a row with room to keep them apart.
pub const three_in_a_row: Text = stall_file(["A1,3,no,no,A2", "A2,3,no,no,A3", "A3,3,no,no,"])

pub const coffee_and_tea: Text =
  vendor_file(["Bean There,coffee,3,no,no,8,A1", "Leaf Pot,tea,3,no,no,4,A2"])
