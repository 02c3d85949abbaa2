// The edits of truck 2 that the tests of policies and of races share.
import subtypes { Record, Statement }
import /tests/fleet { fiat, fleet_schema, riva, vehicle }

pub const daf_tanker = vehicle("tanker", 2, "DAF", tons: 7.5, liters: 900)
pub const daf_yacht = vehicle("yacht", 2, "DAF")
pub const man = vehicle("truck", 2, "MAN", tons: 7.5)

// These update truck 2's rows, replace its joined row, replace them all, and delete them.
pub const rewrites: List<Record?> = [man, daf_tanker, daf_yacht, none]

// The stored fleet's records once truck 2 has become this one, or has gone.
pub fn records_with(record: Record?) -> List<Record> {
  if record is some(found) { [fiat, found, riva] } else { [fiat, riva] }
}

// The statements that change a record of the fleet, or delete it if it's changed to none.
pub fn edit_sql(original: Record, changed: Record?) -> List<Statement> {
  schema = fleet_schema()
  record = changed else return schema.delete_sql(original, :postgres)
  schema.change_sql(original, record, :postgres)
}
