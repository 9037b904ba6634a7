// What's kept between visits, and how a study is put in a link.
import codec
import json { Json }
import ./answers { Answers, name_or }
import ./examples { Example }

// `earlier` has the studies that were set aside to open another, newest first.
pub data Notebook { current: Answers, earlier: List<Answers> = [] }
pub Notebook is Json { is_saved = true }

// Opens a study. The one that was open is set aside if it has any of the person's own work.
pub fn Notebook.open(edit self, study: Answers) {
  // No study is lost, unless it's blank or an example.
  claim @current == study
  claim every kept in old @earlier { kept == study or @earlier.has(kept) }
  claim old @current == study
    or @earlier.has(old @current)
    or old @current == Answers {}
    or Example.all.any(example => example.answers() == old @current)

  is_own = @current != Answers {} and Example.all.all(example => example.answers() != @current)
  @earlier.retain(other => other != study)
  if is_own and @current != study and not @earlier.has(@current) { @earlier.insert(0, @current) }
  @current = study
}

pub fn short_title(study: Answers) -> Text {
  things = "{study.levels[0].total} {study.noun(0).many}"
  "{name_or(study.outcome, "untitled")} ({things.trim()})"
}

pub fn to_fragment(study: Answers) -> Text { "study={codec.base64_url(json.encode(study))}" }

pub fn is_study_fragment(fragment: Str) -> Bool { fragment.starts_with("study=") }

pub fn from_fragment(fragment: Str) -> Answers? {
  bytes = try codec.from_base64_exact(try fragment.strip_prefix("study="), codec.base64_url_safe)
  json.try_decode<Answers>(try bytes.utf8())
}

test "a link holds any answers" (study: Answers) {
  expect from_fragment(to_fragment(study)) == study
}

test "only a person's own work is set aside, newest first" {
  var notebook = Notebook { current: Example.leaves.answers() }
  notebook.open(Answers {})
  notebook.open(Answers { outcome: "0" })
  expect notebook.earlier.is_empty()
  for number in 1..=20 { notebook.open(Answers { outcome: "{number}" }) }
  notebook.open(Answers { outcome: "18" })
  expect notebook.earlier.map(it => it.outcome).join(" ")
    == "20 19 17 16 15 14 13 12 11 10 9 8 7 6 5 4 3 2 1 0"
}
