// Runs the tests' edits on a real SQLite, in transactions. run_sqlite.py runs each statement.
import subtypes { Statement }
import /tests/database { EditOutcome, Edits, apply, attempt, follow, run }

pub data Sqlite {}

pub Sqlite is Edits {
  fn apply(self, statements: [Statement]) -> Edits.apply {
    _ = run("begin")
    outcome = EditOutcome.ended(follow(statements, finds_row)) catch e { :failed(e.why) }
    _ = run(if outcome is :ended(:saved) { "commit" } else { "rollback" })
    :ran(outcome)
  }
}

type Failed { why: Text }

fn finds_row(statement: Statement) -> Bool fails Failed {
  match attempt(statement.text, statement.values) {
    :results(results) => not results.is_empty()
    :refused(why) => fail Failed { why: why.name }
    :failed(why) => fail Failed { why }
  }
}
