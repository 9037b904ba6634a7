// Makes edits with the page's own controls, so that a handler can't change unnoticed.
import json
import test_tabs { BrowserTab, css, open_tab }
import ./app
import ./page_helpers { open_study, sizes }
import ./rules/answers { Answers }
import ./rules/design { Complication }
import ./rules/division
import ./rules/edits { Edit, apply }
import ./rules/examples { Example }
import ./rules/notebook { Notebook }
import ./rules/reconstruct { reconstruct }
import ./rules/steps { edits_for, long_run }
import ./words/complications

with test_tabs

type Gesture = click(Text) | pick(Text) | tick(Text, Bool) | fill(Text, Text)

fn choice(name: Str, label: Str) -> Gesture { :pick(css("[name={name}][aria-label='{label}']")) }

fn list_field(level: Size) -> Text { css(".levels li:nth-child({level + 1}) .spread input") }

fn size_field(answers: Answers, level: Size, key: Str) -> Text {
  field =
    division.combinations(answers, level).first_where(it => it.key == key) else panic("it shows")
  css("[aria-label^='{field.label()}: how many {answers.noun(level).many}']")
}

fn varies_box(answers: Answers, level: Size) -> Text { "Varies by {answers.noun(level - 1).one}" }

fn unequal_box(answers: Answers, level: Size) -> Text {
  "The groups had unequal numbers of {answers.noun(level).many}"
}

fn gesture_for(answers: Answers, change: Edit) -> Gesture {
  match change {
    :add_level(0) => :click("Yes, add it")
    :add_level(position) => :click("Add something inside the {answers.noun(position - 1).many}")
    :remove_level(level) => :click("Remove the {answers.noun(level).many}")
    :tick_nothing_outside(is_ticked) => :tick("No, nothing", is_ticked)
    :type_total(level, typed) => :fill("Number at level {level + 1}", typed)
    :tick_varies(level, is_ticked) => :tick(varies_box(answers, level), is_ticked)
    :type_list(level, typed) => :fill(list_field(level), typed)
    :confirm_order(_) => :click("I’ve checked the order")
    :repeat(kind) => choice(
      "repeats",
      ["No, just once", "To be accurate", "Over time", "With each treatment"][Int(kind)],
    )
    :follow(level) => choice("followed", "The same {answers.noun(level).many}")
    :choose_scope(scope) => choice("scope", ["For the whole study", "For one time"][Int(scope)])
    :add_treatment => :click("Add a treatment or trait")
    :remove_treatment(index) => :click("Remove {answers.treatment_name(index)}")
    :choose_origin(index, origin) => :fill("Kind of treatment {index + 1}", origin.name)
    :keep(index, is_kept) =>
      choice("kept-{index}", if is_kept { "One throughout" } else { "Each in turn" })
    :place(index, level) => choice("level-{index}", "Each {answers.noun(level).one}")
    :add_group(index) => :click(css("[aria-label='Treatment {index + 1}'] .add"))
    :remove_group(index, group) => :click("Remove group {group + 1} of treatment {index + 1}")
    :tick_unequal(level, is_ticked) => :tick(unequal_box(answers, level), is_ticked)
    :type_size(level, key, typed) => :fill(size_field(answers, level, key), typed)
  }
}

// Returns false if the page doesn't offer it now, or if it would change nothing.
fn make(tab: BrowserTab, gesture: Gesture) -> Bool {
  match gesture {
    :click(button) => tab.click(button)
    :pick(radio) if tab.count(radio) > 0 and not tab.is_checked(radio) => tab.click(radio)
    :tick(box, is_ticked) if tab.is_enabled(box) and tab.is_checked(box) != is_ticked =>
      tab.click(box)
    :fill(field, typed) if tab.count(field) > 0 and tab.value(field) != typed =>
      tab.type(field, typed)
    else => return false
  }

  true
}

fn expect_shown(tab: BrowserTab, answers: Answers) {
  for level, things in answers.levels {
    if things.spread is some(list) {
      expect tab.is_checked(varies_box(answers, level)) and tab.value(list_field(level)) == list
    }

    if not division.is_unequal(answers, level) { continue }
    expect tab.is_checked(unequal_box(answers, level))
    for field in division.combinations(answers, level) {
      expect tab.value(size_field(answers, level, field.key))
        == (things.shares.get(field.key) else "")
    }
  }

  expect sizes(tab) == expected_sizes(answers)
}

fn expected_sizes(answers: Answers) -> List<Text> {
  design = reconstruct(answers) catch _ { return [] }
  design.factors.filter(factor => factor.kind != :time).flat_map(factor => {
    (noun, all) = (design.nesting.noun(factor.given_to), design.nesting.size_of(factor.given_to))
    counted: List<Size> = if factor.has_groups() { design.sample_sizes(factor) } else { [all] }
    counted.map(size => "n = {noun.counted(size)}")
  })
}

fn saved(tab: BrowserTab) -> Answers {
  json.decode<Notebook>(tab.stored(:local, "notebook") else "").current
}

test "each control makes its own edit" {
  set_time_limit(120s)
  var answers = Example.leaves.answers()
  tab = open_study(answers)
  run: List<Edit> = [
    :add_level(0), :tick_nothing_outside(true), :remove_level(3), :add_level(2), :remove_level(2),
    :type_total(0, "2"), :place(0, 2), :tick_unequal(2, true), :tick_varies(2, true),
    :type_list(2, "1 3 2 2"), :add_treatment,
    :place(1, 1), :add_group(1), :remove_group(1, 1),
    :type_size(2, "0:0;", "1"), :type_size(2, "0:1;", "0 2 1 1"), :add_group(0),
    :remove_group(0, 1), :repeat(:in_turn), :keep(1, true), :keep(1, false), :follow(1),
    :choose_scope(:whole_study), :follow(0), :choose_origin(1, :number), :tick_varies(2, false),
    :choose_origin(0, :observed), :tick_unequal(2, false), :remove_treatment(1),
    :tick_nothing_outside(false),
  ]
  for change in run {
    expect make(tab, gesture_for(answers, change))
    apply(edit answers, change)
    expect saved(tab) == answers
    expect_shown(tab, answers)
  }
}

test "the page has the answers that a generated run of edits gives, and shows them" {
  set_time_limit(300s)
  var (answers, run) = long_run(each(0..8))
  tab = open_study(answers)
  for step in run {
    for change in edits_for(answers, step) {
      if make(tab, gesture_for(answers, change)) { apply(edit answers, change) }
    }

    expect saved(tab) == answers
    expect_shown(tab, answers)
  }
}

test "a ticked complication is referred with a description, whatever else is edited or left open" {
  set_time_limit(300s)
  complication = each(Complication.dropouts, :other)
  var (answers, run) = long_run(Int(complication))
  answers.set_complication(complication, true)
  tab = open_study(answers)
  for step in run {
    for change in edits_for(answers, step) {
      if make(tab, gesture_for(answers, change)) { apply(edit answers, change) }
    }

    expect tab.count(css(".referral .description")) == 1
    expect tab.has_text(css(".referral .description"), complications.statement(complication))
  }
}
