// The rows that any database has to keep out of a fleet's tables.
import /tests/awkward_fleet { stored_awkward_fleet }
import /tests/database { refusal }

pub fn check_constraints() {
  _ = stored_awkward_fleet()
  expect refusal("insert into bus values (99, 'bus', 1)") == :foreign_key  // It has no parent row.
  expect refusal("insert into bus values (3, 'bus', 1)") == :foreign_key   // Its parent is a truck.
  expect refusal("insert into bus values (3, 'truck', 1)") == :check
  expect refusal("insert into vehicle (id, kind) values (3, 'bus')") == :unique
  expect refusal("update vehicle set kind = 'bus' where id = 3") == :foreign_key
  expect refusal("insert into vehicle (id, kind) values (99, 'boat')") == :check
  expect refusal("insert into vehicle (id) values (99)") == :not_null
  expect refusal("insert into boat (kind, sails) values ('boat', true)") == :not_null
  expect refusal("insert into boat values (null, 'boat', null, true)") == :not_null
  expect refusal("update vehicle set seats = null where id = 1") == :check
  expect refusal("update vehicle set seats = 4 where id = 2") == :check
  expect refusal("update truck set tons = null") == :check
  expect refusal("update bus set seats = 'many'") == :wrong_type
}
