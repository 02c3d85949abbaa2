// Runs the tests' SQL on a real Postgres, which `stet test` starts.
import error
import sql
import subtypes { Dialect, Statement }
import tasks
import server/db
import server/test_db
import /tests/database {
  Cell, Database, EditOutcome, Edits, Outcome, apply, cell_of, clear, follow, run,
}

pub data Postgres {}

pub Postgres is Database {
  fn dialect(self) -> Dialect { :postgres }

  fn clear(self) -> Database.clear {
    _ = outcome_of("drop schema public cascade", [])
    _ = outcome_of("create schema public", [])
    :cleared
  }

  fn run(self, text: Str, cells: [Cell]) -> Database.run { :ran(outcome_of(text, cells)) }
}

pub Postgres is Edits {
  fn apply(self, statements: [Statement]) -> Edits.apply { :ran(transaction(statements)) }
}

pub type Level = read_committed | serializable

// A transaction has a step for each statement, and another for each one that an `if_empty` may
// run, whether or not it does.
pub fn step_count(statements: [Statement]) -> Int {
  statements.size + statements.count(statement => statement.if_empty is :run(_))
}

// A transaction stays open for this long after that many steps.
pub data Pause { after: Int, lasts: Duration }

pub fn pause_after(statements: [Statement], lasts: Duration) -> Pause {
  Pause { after: step_count(statements), lasts }
}

// Follows the statements in one transaction, whose level is Postgres's default unless it's given.
// If the copy is stale, it takes its remaining pauses before it rolls back.
pub fn transaction(
  statements: [Statement],
  pauses: [Pause] = [],
  level: Level = :read_committed,
  commits: Bool = true,
) -> EditOutcome {
  isolation = if level is :serializable { db.all_serializable() } else { db.all_read_committed() }
  test_db.connect(isolation, connection => with db.Pool = db.new_pool(), db.Db = connection {
    db.transaction_no_retry(tx => {
      var steps = 0, waiting = copy pauses
      ending = follow(statements, statement => {
        take_pauses(edit waiting, steps)
        is_found = finds_row(edit tx, statement)
        steps += if is_found { step_count([statement]) } else { 1 }
        is_found
      })

      take_pauses(edit waiting, step_count(statements))
      if ending is :stale or not commits { tx.rollback() }
      EditOutcome.ended(ending)
    }) catch e {
      :failed("{e.code} {e.detail()}")
    }
  })
}

fn take_pauses(edit waiting: List<Pause>, steps: Int) {
  for pause in waiting {
    if pause.after <= steps { _ = tasks.sleep(pause.lasts) }
  }

  waiting.retain(pause => pause.after > steps)
}

// Returns the SQLSTATE code of a transaction that failed.
pub fn error_code(outcome: EditOutcome) -> Text? {
  if outcome is :failed(why) { why.cut(' ').0 } else { none }
}

fn finds_row(edit tx: db.Tx, statement: Statement) -> Bool fails error.Error {
  whole = with_parameters(statement.text, statement.values.map(cell_of))
  if statement.if_empty is not :go_on { return not tx.raw_rows(db.unchecked(whole)).is_empty() }
  _ = tx.execute_and_count(db.unchecked(whole))
  false
}

fn outcome_of(text: Str, cells: [Cell]) -> Outcome {
  test_db.connect(f: connection => with db.Pool = db.new_pool(), db.Db = connection {
    Outcome.results(send(text, cells)) catch e {
      // These are SQLSTATE codes.
      match e.code[..] {
        "23505" => :refused(:unique)
        "23503" => :refused(:foreign_key)
        "23514" => :refused(:check)
        "23502" => :refused(:not_null)
        "22P02" => :refused(:wrong_type)
        else => :failed("{e.code} {e.detail()}")
      }
    }
  })
}

fn send(text: Str, cells: [Cell]) -> List<List<Cell>> fails error.Error {
  statement = with_parameters(text, cells)
  if text.starts_with("select") {
    db.raw_rows(db.unchecked(statement))
      .map(row => List.filled_by(row.cells.count(), at => cell_at(row, at)))
  } else {
    _ = db.execute(db.unchecked(statement))
    []
  }
}

// The driver writes its own placeholders, which have to come out the same as those in the text.
fn with_parameters(text: Str, cells: [Cell]) -> Sql {
  var statement = sql.any_sql(""), rest = text
  for at, cell in cells {
    (before, after) = rest.cut_text("${at + 1}")
    statement.add(sql.any_sql(before))
    statement.add("{parameter(cell)}")
    rest = after else panic("a placeholder is missing: {text}")
  }

  statement.add(sql.any_sql(rest))

  // It also adds a line break after any piece that has a `--` in it.
  expect statement.with_placeholders().replace("\n", "") == text.replace("\n", "")
  statement
}

fn parameter(cell: Cell) -> sql.Value {
  match cell {
    :null => :null
    :bool(flag) => :bool(flag)
    :int(number) => :int(number)
    :float_bits(bits) => :float(F64.from_bits(bits))
    :text(text) => :text(text)
    :bytes(bytes) => :bytes(bytes)
  }
}

// A cell has its column's type, and not the one that we hope for.
fn cell_at(row: db.Row, at: Int) -> Cell fails error.Error {
  if row.is_null(at) { return :null }

  // These are the ids of boolean, bytea, bigint, text and double precision.
  cell: Cell? = match row.kinds.oid(at) {
    16 => row.bool(at).map(flag => :bool(flag))
    17 => row.bytes(at).map(bytes => :bytes(bytes))
    20 => row.int(at).map(number => :int(number))
    25 => row.text(at).map(text => :text(text))
    701 => row.float(at).map(number => :float_bits(number.bits()))
    else => none
  }

  cell else panic("cell {at} has a type that the package doesn't use")
}
