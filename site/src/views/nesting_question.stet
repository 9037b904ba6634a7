// Asks for the kinds of things in a study, from the outermost to the one that was measured.
import icons { Icon }
import ../rules/answers { Answers, max_levels }
import ../rules/counts
import ../rules/edits { apply }
import ../rules/nouns { listed }
import ../rules/ordering
import ./fields { AddButton, RemoveButton }

pub view NestingQuestion(edit answers: Answers) {
  fn insert(position: Size) {
    apply(edit @answers, :add_level(position))
    Window.focus("total-{position}")
  }

  <p class="hint">{totals_hint(@answers)}</p>
  <ol class="levels">
    for level in 0..@answers.levels.size {
      <LevelRow answers={edit @answers} level={level} on.insert={insert(level + 1)}/>
    }
  </ol>
  <fieldset class="outside">
    <legend>
      "Were the {@answers.noun(0).many} grouped or paired in anything bigger, such as a cage, a site, a family or a batch?"
    </legend>
    <label class="choice">
      <input
        type="checkbox"
        checked={@answers.has_nothing_outside}
        on.change={apply(edit @answers, :tick_nothing_outside(checked))}
      />
      "No, nothing"
    </label>
    if @answers.levels.size < max_levels {
      <AddButton label="Yes, add it" on.click={insert(0)}/>
    }
  </fieldset>
}

fn totals_hint(answers: Answers) -> Text {
  fresh = listed(answers.fresh_levels().map(level => answers.noun(level).many))
  order = "ending with the things that you measured"
  if fresh.is_empty() or answers.repeats.scope == :whole_study {
    "Give the totals for the whole study, {order}."
  } else if answers.repeats.scope == :one_time {
    "Give the totals, {order}. Count the {fresh} for one time."
  } else {
    "Give the totals, {order}. Question 3 asks how you counted the {fresh}."
  }
}

view LevelRow(edit answers: Answers, level: Size, on.insert) {
  noun = @answers.noun(level)

  <li style.margin-left="{level * 10}px">
    <div class="line">
      <input
        id="total-{level}"
        class="total"
        inputmode="numeric"
        aria-label="Number at level {level + 1}"
        placeholder="number"
        value={@answers.levels[level].total}
        on.input={apply(edit @answers, :type_total(level, value))}
      />
      <input
        aria-label="Things at level {level + 1}"
        placeholder="of what? Such as plants"
        maxlength="30"
        value={edit @answers.levels[level].many}
        on.input={@answers.levels[level].one = ""}
      />
      if @answers.levels.size < max_levels {
        label = "Add something inside the {noun.many}"
        <button
          type="button"
          class="ghost icon small"
          aria-label={label}
          data-tip={label}
          on.click={on.insert()}
        >
          <Icon name={icons.plus}/>
        </button>
      }
      if @answers.levels.size > 1 {
        <RemoveButton
          label="Remove the {noun.many}"
          on.click={apply(edit @answers, :remove_level(level))}
        />
      }
    </div>
    <div class="fine">
      <label>
        "Singular:"
        <input
          aria-label="Singular at level {level + 1}"
          placeholder={noun.one}
          maxlength="30"
          value={edit @answers.levels[level].one}
        />
      </label>
      if level > 0 { <Spread answers={edit @answers} level={level}/> }
    </div>
  </li>
}

view Spread(edit answers: Answers, level: Size) {
  (inner, outer) = (@answers.noun(level), @answers.noun(level - 1))
  typed = @answers.levels[level].spread
  must_vary = counts.must_vary(@answers, level)
  when = counts.for_one_time(@answers, level)
  question = "How many {inner.many} did each {outer.one} have{when}?"

  <label>
    <input
      type="checkbox"
      checked={must_vary or typed is not none}
      disabled={must_vary}
      on.change={apply(edit @answers, :tick_varies(level, checked))}
    />
    "Varies by {outer.one}"
  </label>
  if must_vary or typed is not none {
    <label class="spread">
      {question}
      <input
        aria-label={question}
        placeholder="such as 5, 4, 6"
        value={typed else ""}
        on.input={apply(edit @answers, :type_list(level, value))}
      />
      <small>
        if ordering.in_words(@answers, level) is some(sorting) {
          "Go in the order of the drawing, which sorts the {outer.many} {sorting}."
        } else {
          "Go in the order of the drawing, which has the first group’s {outer.many} first."
        }
      </small>
    </label>
  }
}
