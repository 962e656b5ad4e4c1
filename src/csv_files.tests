// Writes the plainest stall and vendor files, so that a test only has to give their rows.
import ./input
import ./market { Market }

const stall_heading = "stall,frontage,power,water,neighbors"
const vendor_heading = "vendor,sells,frontage,power,water,seniority,prefers"

fn csv_file(heading: Str, more_columns: [Str], rows: [Str]) -> Text {
  heading + more_columns.map(column => ",{column}").join("") + rows.map(row => "\n{row}").join("")
}

pub fn stall_file(rows: [Str], more_columns: [Str] = []) -> Text {
  csv_file(stall_heading, more_columns, rows)
}

pub fn vendor_file(rows: [Str], more_columns: [Str] = []) -> Text {
  csv_file(vendor_heading, more_columns, rows)
}

pub fn market_of(stalls: Str, vendors: Str, competing: Str = "") -> Market {
  input.read_market(stalls, vendors, competing).market
}

// Two vendors who want stalls side by side, in a row with room to keep them apart.
pub const three_in_a_row: Text = stall_file(["A1,3,no,no,A2", "A2,3,no,no,A3", "A3,3,no,no,"])

pub const coffee_and_tea: Text =
  vendor_file(["Bean There,coffee,3,no,no,8,A1", "Leaf Pot,tea,3,no,no,4,A2"])

// A market in which many kinds of reason come up, if coffee competes with tea.
pub const five_stalls: Text =
  stall_file(["A,3,yes,no,B", "B,3,no,no,C", "C,3,no,no,", "D,4,no,no,", "E,2,no,no,"])

pub const six_vendors: Text = vendor_file([
  "Fay,fish,4.5,no,yes,1,", "Al,coffee,3,yes,no,9,E;A", "Bo,rugs,4,no,no,8,",
  "Cy,tea,3,no,no,8,A;B;D;C", "Di,tea,3,no,no,2,B", "Ed,jam,2,no,no,2,E",
])
