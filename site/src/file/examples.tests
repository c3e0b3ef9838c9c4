// Files for the tests to open.

pub const headings = "Date,Address,Fixture,Job type,Plumber,Building age,Missing part,Planned"

pub fn file_of(rows: [Text]) -> Text { "{headings}\n{rows.join("\n")}\n" }

// The ticket's first case.
pub const calls = """
  Plumber,Date,Address,Fixture,Job type,Building age,Missing part,Planned,Invoice
  Sam Lee,2025-12-20,"Flat 2, 9 Oak St",Sump pump,Pumps,1939,Float switch,,101
  Sam Ortiz,2026-01-19,"flat 2,  9 OAK st ",sump pump,pumps,1939,None,no,102
  sam lee,2025-12-22,"Flat 2, 9 Oak St",Sump pump,Pumps,1939,,yes,103
  Ana Diaz,2026-01-05,4 Elm St,Toilet,Toilets,,,,104
  Ana Diaz,2026-01-05,4 Elm St,Toilet,Toilets,,,no,105
  Ana Diaz,2026-01-06,4 Elm Street,Toilet,Toilets,1940,,,106
  Ana Diaz,2026-02-10,7 Ash Rd,Toilet,Toilets,2000,,,107
  Sam Lee,2026-06-01,7 Ash Rd,Toilet,Toilets,2000,,Yes,108
  """
