// Tries single edits, and then makes any run of them, beside its own notes of what was said.
import ./answers { max_levels }
import ./counts
import ./design { Design }
import ./division
import ./fieldwork { seeds }
import ./gaps { Gap }
import ./reconstruct { reconstruct }
import ./steps { Step, edits_for, long_run }
import ./studies { Study, simple }

fn three_levels() -> Answers {
  Answers {
    levels: [Level { many: "trays" }, Level { many: "plants" }, Level { spread: "2, 3" }],
    has_nothing_outside: true,
    treatments: [Treatment { level: 0 }, Treatment { level: 1 }, Treatment { level: 2 }],
  }
}

test "removing a level keeps the other treatments where they were" {
  var answers = three_levels()
  remove_level(edit answers, 1)
  expect answers.treatments.map(it => it.level) == [some(0), none, some(1)]
  expect answers.levels[1].spread == ""
}

test "a removed level takes its own list with it, and leaves the lists that still fit" {
  var answers = three_levels()
  answers.levels[1].spread = "1, 1"
  insert_level(edit answers, 3)
  remove_level(edit answers, 2)
  expect answers.levels.map(it => it.spread) == [none, some("1, 1"), none]
}

test "a new outer level reopens the questions that it could change" {
  var answers = three_levels()
  insert_level(edit answers, 0)
  expect answers.treatments.all(it => it.level is none)
  expect not answers.has_nothing_outside
}

test "the box stays ticked until the last of its treatments is removed" {
  var answers = simple(:amount, [3, 12], 1)
  set_unequal(edit answers, 1, true)
  answers.treatments.push(Treatment { level: 1 })
  remove_treatment(edit answers, each(0, 1))
  expect division.is_unequal(answers, 1)
  remove_treatment(edit answers, 0)
  answers.treatments.push(Treatment { level: 1 })
  expect not division.is_unequal(answers, 1)
}

// A size that was typed, with a number for each parent. The notes know a group by an id that's
// never used again, where the answers know it by its position.
data Said { treatments: List<Int>, groups: List<Int>, typed: Text }
data LevelNote { list: Text? = none, sizes: List<Said> = [] }
data TreatmentNote { id: Int, groups: List<Int> = [], is_unequal: Bool = false }

data Session {
  answers: Answers,
  levels: List<LevelNote>,
  treatments: List<TreatmentNote> = [],
  last_id: Int = 0,
}

fn Session.new(answers: Answers) -> Session {
  var session = Session { answers, levels: answers.levels.map(_ => LevelNote {}) }
  for treatment in answers.treatments { session.note_treatment(treatment.groups.size) }
  session
}

fn Session.note_treatment(edit self, groups: Size) {
  @last_id += 1
  @treatments.push(TreatmentNote { id: @last_id })
  for _ in 0..groups { @note_group(@treatments.size - 1) }
}

fn Session.note_group(edit self, index: Size) {
  @last_id += 1
  @treatments[index].groups.push(@last_id)
}

fn Session.dividing(self, level: Size) -> List<Size> {
  List.filled_by(@treatments.size, index => Size(index)).filter(index => {
    @answers.treatments[index].origin != :number and division.home_level(@answers, index) == level
  })
}

fn Session.ids(self, field: division.Combination) -> List<Int> {
  field.groups.map((index, group) => @treatments[index].groups[group])
}

fn Session.forget_sizes(edit self, is_void: fn(Size, Said) -> Bool) {
  for level in 0..@levels.size {
    @levels[level].sizes.retain(said => not is_void(level, said))
  }
}

fn Session.note_new_parent(edit self, level: Size) {
  if level == @levels.size { return }
  varies = level > 0 and @levels[level].list is not none
  @levels[level] = LevelNote { list: if varies { "" } else { none } }
}

fn Session.note_size(edit self, level: Size, key: Str, typed: Str) {
  field =
    division.combinations(@answers, level).first_where(it => it.key == key) else panic("it shows")
  (treatments, groups) = (@dividing(level).map(index => @treatments[index].id), @ids(field))
  @forget_sizes((at, said) => {
    is_beside = at == level and said.treatments == treatments and said.groups != groups
    not is_beside and (at == level or said.treatments.any(id => treatments.has(id)))
  })

  @levels[level].sizes.push(Said { treatments, groups, typed })
  for index in @dividing(level) { @treatments[index].is_unequal = true }
}

fn Session.note(edit self, change: Edit) {
  match change {
    :add_level(position) => {
      @levels.insert(position, LevelNote {})
      @note_new_parent(position + 1)
    }
    :remove_level(level) => {
      _ = @levels.remove(level)
      @note_new_parent(level)
    }
    :tick_varies(level, is_ticked) => @levels[level].list = if is_ticked { "" } else { none }
    :type_list(level, typed) => @levels[level].list = typed
    :add_treatment => @note_treatment(2)
    :remove_treatment(index) => {
      _ = @treatments.remove(index)
      @forget_sizes((_, _) => true)
    }
    :add_group(index) => @note_group(index)
    :remove_group(index, group) => {
      _ = @treatments[index].groups.remove(group)
      @forget_sizes((_, _) => true)
    }
    :tick_unequal(level, is_ticked) => for index in @dividing(level) {
      id = @treatments[index].id
      @treatments[index].is_unequal = is_ticked
      if not is_ticked { @forget_sizes((_, said) => said.treatments.has(id)) }
    }
    :type_size(level, key, typed) => @note_size(level, key, typed)
    else => {}
  }
}

fn Session.said(self, level: Size, field: division.Combination) -> Text? {
  @levels[level].sizes.first_where(it => it.groups == @ids(field))?.typed
}

// Each box and field has what was last said of those things and groups. If one that's needed is
// empty, any result would be a guess.
fn Session.expect_fields(self, level: Size) {
  (list, fields) = (@levels[level].list, division.combinations(@answers, level))
  expect @answers.levels[level].spread == list
  if list == "" { expect reconstruct(@answers) fails Gap { .. } }
  for field in fields {
    expect @answers.levels[level].shares.get(field.key) == @said(level, field)
  }

  if not @dividing(level).any(index => @treatments[index].is_unequal) { return }

  expect division.is_unequal(@answers, level)
  if fields.any(field => @said(level, field) is none) {
    expect counts.shares(@answers, level) fails Gap { .. }
    expect reconstruct(@answers) fails Gap { .. }
  }
}

fn numbers(typed: Str) -> List<Int> {
  typed.words().list().map(word => word.to_int() else panic("it's a number"))
}

fn Session.expect_result(self, design: Design, level: Size) {
  parents = design.nesting.tiers.filter(it => it.kind == :things)[level].parents
  if @levels[level].list is some(list) {
    for parent, held in numbers(list) { expect parents.count(it => it == parent) == held }
  }

  fields = division.combinations(@answers, level)
    .filter_map(field => @said(level, field).map(typed => (field.groups, numbers(typed))))

  // A field with just one number gives it to each parent.
  longest = fields.map(it => it.1.size).max() else return
  said = fields.map(((groups, sizes)) => (groups, sizes.sum() * longest / sizes.size))
  times = parents.size / said.sum(it => it.1)
  for index in @dividing(level) {
    name = @answers.treatment_name(index)
    factor = design.factors.first_where(it => it.name == name) else panic("it's kept")
    for group, size in design.sample_sizes(factor) {
      expect size == times * said.filter(it => it.0[index] == group).sum(it => it.1)
    }
  }
}

fn Session.take_step(edit self, step: Step) {
  for change in edits_for(@answers, step) {
    @note(change)
    apply(edit @answers, change)
  }

  for level in 0..@levels.size { @expect_fields(level) }
  design = reconstruct(@answers) catch _ { return }
  for level in 0..@levels.size { @expect_result(design, level) }
}

test "no edit makes equal what was said to be unequal" (study: Study, run: List<Step>) {
  var session = Session(study.answers())
  for level in 0..study.depth { session.take_step(Step { action: :click_unequal, level }) }
  for step in run { session.take_step(step) }
}

test "one group's size can be a single number, and another's a list" {
  var session = Session(simple(:amount, [2, 12], 1))
  for change in [Edit.type_size(1, "0:1;", "2"), :type_size(1, "0:0;", "4 4")] {
    session.note(change)
    apply(edit session.answers, change)
  }

  design = reconstruct(session.answers)
  expect design.sample_sizes(design.factors[0]) == [8, 4]
  session.expect_result(design, 1)
}

test "a list or a size is used only for the things and groups that it was typed for" {
  (start, run) = long_run(each(0..seeds))
  var session = Session(start)
  for step in run { session.take_step(step) }
}

// Ways to change a study that say nothing new about the treatment `kept`, or about the things that
// are already there.
fn detours(answers: Answers, kept: Size) -> List<List<Edit>> {
  var found = List<List<Edit>>()
  for other in 0..answers.treatments.size {
    if other == kept { continue }
    found.push([:remove_treatment(other)])
    found.push([:choose_origin(other, :number)])
    for level in 0..answers.levels.size {
      found.push([:place(other, level)])
      found.push([
        :choose_origin(kept, :number),
        :place(other, level),
        :choose_origin(kept, answers.treatments[kept].origin),
      ])
    }
  }

  if answers.treatments[kept].level != 0 {
    found.push([:remove_level(0), :tick_nothing_outside(true)])
  }

  if answers.levels.size < max_levels {
    var outside: List<Edit> = [:add_level(0), :type_total(0, "2"), :tick_nothing_outside(true)]
    for index, treatment in answers.treatments {
      outside.push(:place(index, 1 + (treatment.level else panic("it was placed"))))
    }

    found.push(outside)
  }

  found
}

// The share of all the measurements that's in each group of the treatment with this name.
fn shares_of_rows(design: Design, name: Str) -> List<F64> {
  factor = design.factors.first_where(it => it.name == name) else panic("it's kept")
  nesting = design.nesting
  var rows = List.filled(factor.groups.size, 0)
  for row in 0..nesting.measurements() { rows[design.group_of(factor, row)] += 1 }

  rows.map(count => F64(count) / F64(nesting.measurements()))
}

test "no change to something else moves rows from one group to another, unless the page asks" {
  start = fieldwork.fieldwork(each(0..seeds)).answers
  for kept, treatment in start.treatments {
    if treatment.origin == :number { continue }
    before = shares_of_rows(reconstruct(start), treatment.name)
    for detour in detours(start, kept) {
      var answers = copy start
      for change in detour { apply(edit answers, change) }
      design = reconstruct(answers) catch _ { continue }
      expect shares_of_rows(design, treatment.name) == before
    }
  }
}
