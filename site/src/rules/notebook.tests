import random

fn named(names: Str) -> List<Answers> { names.words().list().map(it => Answers { outcome: it }) }

fn Notebook.delete_named(edit self, name: Str) -> Deletion {
  @delete(Answers { outcome: name }, []) else panic("it's there")
}

test "in whatever order studies are deleted and put back, each is in its place" {
  var dice = random.new(each(0..300))
  var notebook = Notebook { current: Answers { outcome: "open" }, earlier: named("a b c d e") }

  // The model keeps every study in its place, and only hides those that are deleted.
  var all = copy notebook.earlier, hidden = List<Answers>(), undoable = List<Deletion>()
  for step in 0..30 {
    match dice.below(8) {
      0..=2 if not notebook.earlier.is_empty() => {
        study = copy notebook.earlier[dice.below(notebook.earlier.size)]
        deletion = notebook.delete(study, undoable) else panic("it's there")
        undoable.push(deletion)
        hidden.push(study)
      }
      3..=5 if not undoable.is_empty() => {
        deletion = undoable.remove(dice.below(undoable.size))
        notebook.restore(deletion)
        hidden.retain(it => it != deletion.study)
      }
      6 if not undoable.is_empty() => _ = undoable.remove(dice.below(undoable.size))
      else => {
        all.insert(0, notebook.current)
        notebook.open(Answers { outcome: "new {step}" })
      }
    }

    expect notebook.earlier == all.filter(it => not hidden.has(it))
  }
}

test "a study doesn't follow a neighbor that has since been opened and set aside" {
  var notebook = Notebook { current: Answers {}, earlier: named("mass height yield width") }
  deletion = notebook.delete_named("height")
  notebook.open(Answers { outcome: "yield" })
  notebook.open(Answers {})
  notebook.restore(deletion)
  expect notebook.earlier == named("yield mass height width")
}

test "a study that has come back by a link isn't put back twice" {
  var notebook = Notebook { current: Answers {}, earlier: named("mass height") }
  deletion = notebook.delete_named("height")
  notebook.open(deletion.study)
  notebook.open(Answers {})
  notebook.restore(deletion)
  expect notebook.earlier == named("height mass")
}
