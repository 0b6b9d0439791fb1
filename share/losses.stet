// Why food left the kitchen without being used. `missing` is for food that's gone from its
// container with no record of where it went.
pub table Loss | label: Str {
  past_date    | "Past its date"
  spoiled      | "Spoiled early"
  spilled      | "Dropped or spilled"
  trimmings    | "Trimmings"
  unwanted     | "Not needed"
  missing      | "Found missing"
}
