// Width tables for the generated files, whose fonts are f and g and whose codes are 0 and 1.

pub type Bit = Int where 0 <= it <= 1

// Which codes of the fonts f and g a table has.
pub type Known = [[Bool; 2]; 2]

pub fn table_of(known: Known) -> Text {
  var table = ""
  for index, name in ["f", "g"] {
    for code, is_known in known[index] {
      if is_known { table.add("{name} {code} 0.5\n") }
    }
  }

  table
}

pub fn full_table() -> Text { table_of([[true; 2]; 2]) }
