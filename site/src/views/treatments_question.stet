// Asks what's being compared, where each treatment was applied, and how large its groups were.
import ../rules/answers { Answers, Origin, max_factors, max_groups }
import ../rules/counts
import ../rules/division
import ../rules/edits { apply }
import ./fields { AddButton, Choice, RemoveButton }

pub view TreatmentsQuestion(edit answers: Answers) {
  fn add() {
    apply(edit @answers, :add_treatment)
    Window.focus("treatment-{@answers.treatments.size - 1}")
  }

  if @answers.treatments.is_empty() {
    <p class="hint">"There’s no treatment, so no groups are compared."</p>
  }
  for index in 0..@answers.treatments.size {
    <TreatmentCard answers={edit @answers} index={index}/>
  }
  for level in 0..@answers.levels.size if division.combinations(@answers, level).size > 1 {
    <GroupSizes answers={edit @answers} level={level}/>
  }
  if @answers.treatments.size < max_factors {
    <AddButton label="Add a treatment or trait" on.click={add()}/>
  }
}

table origin_wording(origin: Origin) -> Str {
  :assigned => "A treatment that I assigned"
  :observed => "A trait that they came with, such as species"
  :number   => "A number that I recorded, such as age"
}

view TreatmentCard(edit answers: Answers, index: Size) {
  treatment = @answers.treatments[index]
  name = @answers.treatment_name(index)

  <div class="treatment" role="group" aria-label="Treatment {index + 1}">
    <div class="line">
      <input
        id="treatment-{index}"
        aria-label="Name of treatment {index + 1}"
        placeholder="such as temperature"
        maxlength="30"
        value={edit @answers.treatments[index].name}
      />
      <RemoveButton
        label="Remove {name}"
        on.click={apply(edit @answers, :remove_treatment(index))}
      />
    </div>
    <select
      aria-label="Kind of treatment {index + 1}"
      value={treatment.origin}
      on.change={apply(edit @answers, :choose_origin(index, value))}
    >
      for origin in Origin.all {
        <option value={origin.name}>{origin_wording(origin)}</option>
      }
    </select>
    if treatment.origin != :number { <GroupNames answers={edit @answers} index={index}/> }
    if @answers.repeats.kind == :in_turn and treatment.origin == :assigned {
      <fieldset class="choices two" aria-label="Whether {name} changed">
        <Choice
          name="kept-{index}"
          label="Each in turn"
          is_picked={not treatment.is_kept}
          on.pick={apply(edit @answers, :keep(index, false))}
        />
        <Choice
          name="kept-{index}"
          label="One throughout"
          is_picked={treatment.is_kept}
          on.pick={apply(edit @answers, :keep(index, true))}
        />
      </fieldset>
    }
    if @answers.levels.size > 1 { <Placement answers={edit @answers} index={index}/> }
  </div>
}

view GroupNames(edit answers: Answers, index: Size) {
  fn add() {
    apply(edit @answers, :add_group(index))
    Window.focus("group-{index}-{@answers.treatments[index].groups.size - 1}")
  }

  count = @answers.treatments[index].groups.size

  <div class="choices two">
    for group in 0..count {
      place = "{group + 1} of treatment {index + 1}"
      <div class="line">
        <input
          id="group-{index}-{group}"
          aria-label="Group {place}"
          placeholder="group {group + 1}"
          maxlength="30"
          value={edit @answers.treatments[index].groups[group]}
        />
        if count > 2 {
          <RemoveButton
            label="Remove group {place}"
            on.click={apply(edit @answers, :remove_group(index, group))}
          />
        }
      </div>
    }
    if count < max_groups { <AddButton label="Add a group" on.click={add()}/> }
  </div>
}

view Placement(edit answers: Answers, index: Size) {
  treatment = @answers.treatments[index]

  <fieldset class="choices">
    <legend>
      if treatment.origin == :assigned {
        "What was it applied to?"
      } else {
        "What does it describe?"
      }
    </legend>
    for level in 0..@answers.levels.size {
      <Choice
        name="level-{index}"
        label="Each {@answers.noun(level).one}"
        hint={placement_hint(@answers, level)}
        is_picked={treatment.level == level}
        on.pick={apply(edit @answers, :place(index, level))}
      />
    }
  </fieldset>
}

fn placement_hint(answers: Answers, level: Size) -> Text {
  noun = answers.noun(level)
  if level == 0 { return "everything in one {noun.one} had the same" }
  "{noun.many} of one {answers.noun(level - 1).one} could differ"
}

view GroupSizes(edit answers: Answers, level: Size) {
  things = @answers.noun(level).many
  when = counts.for_one_time(@answers, level)
  shares = @answers.levels[level].shares
  must_differ = counts.must_be_unequal(@answers, level)
  is_ticked = must_differ or division.is_unequal(@answers, level)

  <label>
    <input
      type="checkbox"
      checked={is_ticked}
      disabled={must_differ}
      on.change={apply(edit @answers, :tick_unequal(level, checked))}
    />
    "The groups had unequal numbers of {things}"
  </label>
  if is_ticked {
    <fieldset class="choices two">
      <legend>
        if level == 0 {
          "How many {things} were in each group?"
        } else {
          parent = @answers.noun(level - 1).one
          "How many {things} per {parent} were in each group{when}? If that varied, list a number for each {parent}."
        }
      </legend>
      for combination in division.combinations(@answers, level) key combination.key {
        <label>
          {combination.label()}
          <input
            aria-label="{combination.label()}: how many {things}{when}"
            value={shares.get(combination.key) else ""}
            on.input={apply(edit @answers, :type_size(level, combination.key, value))}
          />
        </label>
      }
    </fieldset>
  }
}
