import ./samples { audit_of, bought, installed }

fn sample() -> App {
  var app = App(audit_of([bought(5)], [installed(0)]))
  app.select_column(Int(InstallationColumn.count))
  app
}

fn App.type_count(edit self, count: Int) {
  @edit_cell()
  if edit @entry is some(entry) { entry.draft = "{count}" }
  @enter()
}

fn App.count(self) -> Int { @coverage.audit.installations[0].count }

type Few = Int where 0 <= it <= 3
type Step = set(Few) | undo | redo

test "undo and redo agree with a plain list of versions" (steps: List<Step>) {
  var app = sample(), versions: List<Int> = [0], at = 0
  for step in steps.first_items(max_undo_steps) {
    (count, revision) = (app.count(), app.revision)
    match step {
      :set(typed) => {
        app.type_count(typed)
        if typed != versions[at] {
          versions.truncate(at + 1)
          versions.push(typed)
          at += 1
        }
      }
      :undo => {
        app.undo()
        at = max(at - 1, 0)
      }
      :redo => {
        app.redo()
        at = min(at + 1, versions.size - 1)
      }
    }

    expect app.count() == versions[at]
    expect (app.revision > revision) == (app.count() != count)
  }
}

test "a new change can't be replaced by redoing an older one" {
  var app = sample()
  app.type_count(1)
  app.undo()
  app.type_count(2)
  app.redo()
  expect app.count() == 2 and app.notice?.text == "There's nothing to redo."
}

test "undo keeps the latest 200 changes, and redo brings them all back" {
  var app = sample()
  for count in 1..=203 { app.type_count(count) }
  for count in reverse 3..203 {
    app.undo()
    expect app.count() == count
  }

  app.undo()
  expect app.count() == 3 and app.notice?.text == "There's nothing to undo."
  for count in 4..=203 {
    app.redo()
    expect app.count() == count
  }
}
