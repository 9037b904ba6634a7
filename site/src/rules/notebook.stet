// What's kept between visits, and how a study is put in a link.
import codec
import json { Json }
import ./answers { Answers, name_or }
import ./examples { Example }

// `earlier` has the studies that were set aside to open another, newest first. `switches` counts
// the times that another was opened, by which a second tab tells that from a changed answer.
pub data Notebook { current: Answers, earlier: List<Answers> = [], switches: Int = 0 }
pub Notebook is Json { is_saved = true }

// Opens a study. The one that was open is set aside if it has any of the person's own work.
pub fn Notebook.open(edit self, study: Answers) {
  // No study is lost, unless it's blank or an example.
  claim @current == study
  claim every kept in old @earlier { kept == study or @earlier.has(kept) }
  claim old @current == study
    or @earlier.has(old @current)
    or old @current == Answers {}
    or Example.all.any(example => example.answers() == old @current)

  claim (@switches == old @switches) == (study == old @current)

  if study != @current { @switches += 1 }
  is_own = @current != Answers {} and Example.all.all(example => example.answers() != @current)
  @earlier.retain(other => other != study)
  if is_own and @current != study and not @earlier.has(@current) { @earlier.insert(0, @current) }
  @current = study
}

// What's needed to undo a deletion. `older` has the studies that came after this one, including any
// that had been deleted and might still come back.
pub data Deletion { study: Answers, older: List<Answers> }

// Deletes an earlier study, or returns none if it's no longer among them. `undoable` has the
// deletions that can still be undone, in the order that they were made.
pub fn Notebook.delete(edit self, study: Answers, undoable: [Deletion]) -> Deletion? {
  // Only that study goes, and the others keep their order.
  claim identical(@current, old @current)
  claim match (old @earlier).find(study) {
    some(at) =>
      @earlier == (old @earlier)[..at] + (old @earlier)[at + 1..] and result?.study == study
    none => @earlier == old @earlier and result is none
  }

  position = try @earlier.find(study)
  var whole = copy self
  for deletion in reverse undoable { whole.restore(deletion) }
  place = whole.earlier.find(study) else panic("restoring loses no study")
  _ = @earlier.remove(position)
  Deletion { study, older: whole.earlier[place + 1..] }
}

pub fn Notebook.restore(edit self, deletion: Deletion) {
  // The study is back, and nothing else changes.
  claim identical(@current, old @current)
  claim if (old @earlier).has(deletion.study) {
    @earlier == old @earlier
  } else {
    any at in 0..=(old @earlier).size {
      @earlier == (old @earlier)[..at] + [deletion.study] + (old @earlier)[at..]
    }
  }

  if @earlier.has(deletion.study) { return }

  // Studies are only set aside at the front, so the older ones that haven't moved are at the end.
  var place = @earlier.size
  for other in reverse deletion.older {
    if place > 0 and @earlier[place - 1] == other { place -= 1 }
  }

  @earlier.insert(place, deletion.study)
}

pub fn short_title(study: Answers) -> Text {
  things = "{study.levels[0].total} {study.noun(0).many}"
  "{name_or(study.outcome, "untitled")} ({things.trim()})"
}

pub fn to_fragment(study: Answers) -> Text { "study={codec.base64_url(json.encode(study))}" }

pub fn is_study_fragment(fragment: Str) -> Bool { fragment.starts_with("study=") }

pub fn from_fragment(fragment: Str) -> Answers? {
  bytes = try codec.from_base64_exact(try fragment.strip_prefix("study="), codec.base64_url_safe)
  json.try_decode<Answers>(try bytes.utf8())
}

test "a link holds any answers" (study: Answers) {
  expect from_fragment(to_fragment(study)) == study
}

test "only a person's own work is set aside, newest first" {
  var notebook = Notebook { current: Example.leaves.answers() }
  notebook.open(Answers {})
  notebook.open(Answers { outcome: "0" })
  expect notebook.earlier.is_empty()
  for number in 1..=20 { notebook.open(Answers { outcome: "{number}" }) }
  notebook.open(Answers { outcome: "18" })
  expect notebook.earlier.map(it => it.outcome).join(" ")
    == "20 19 17 16 15 14 13 12 11 10 9 8 7 6 5 4 3 2 1 0"
}
