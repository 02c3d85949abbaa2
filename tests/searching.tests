import subtypes { Kind, Scan, Schema }
import ./fleet { fleet_kinds, fleet_schema }

test "a search for the root reaches shared, joined and separate kinds" {
  expect fleet_schema().plan("vehicle") == [
    Scan { tables: ["vehicle"], kinds: ["car"] },
    Scan { tables: ["vehicle", "truck"], kinds: ["truck", "tanker"] },
    Scan { tables: ["vehicle", "bus"], kinds: ["bus"] },
    Scan { tables: ["boat"], kinds: ["boat"] },
    Scan { tables: ["plane"], kinds: ["plane"] },
    Scan { tables: ["boat", "yacht"], kinds: ["yacht"] },
  ]
}

test "a search for a shared kind leaves out its parent" {
  expect fleet_schema().plan("tanker") == [Scan { tables: ["vehicle", "truck"], kinds: ["tanker"] }]
}

test "a search follows a descendant into a separate table" {
  schema = Schema.new(fleet_kinds() + [Kind { name: "taxi", parent: :separate("car") }])
  expect schema.plan("car")
    == [Scan { tables: ["vehicle"], kinds: ["car"] }, Scan { tables: ["taxi"], kinds: ["taxi"] }]
}

test "an abstract leaf has nothing to search, and an unknown kind is refused" {
  train = Kind { name: "train", parent: :joined("vehicle"), is_abstract: true }
  expect Schema.new(fleet_kinds() + [train]).plan("train").is_empty()
  expect fleet_schema().plan("train") fails :unknown_kind("train")
}
