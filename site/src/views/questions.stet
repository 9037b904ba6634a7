// The questionnaire. Its two long questions have files of their own.
import ../rules/answers { Answers, RepeatKind, Scope }
import ../rules/counts
import ../rules/design { Complication, Scale }
import ../rules/edits { apply }
import ../rules/gaps { Gap }
import ../words/complications
import ./fields { Choice, Step }
import ./nesting_question { NestingQuestion }
import ./treatments_question { TreatmentsQuestion }

pub view Questions(edit answers: Answers, gap: Gap?) {
  <div class="questions" id="questions">
    <Step question={:outcome} title="What did you measure?" gap={gap}>
      <OutcomeQuestion answers={edit @answers}/>
    </Step>
    <Step question={:nesting} title="What sits inside what?" gap={gap}>
      <NestingQuestion answers={edit @answers}/>
      if gap?.reordered is some(level) {
        <button type="button" on.click={apply(edit @answers, :confirm_order(level))}>
          "I’ve checked the order"
        </button>
      }
    </Step>
    <Step question={:repeats} title="Was anything measured again?" gap={gap}>
      <RepeatsQuestion answers={edit @answers}/>
    </Step>
    <Step question={:treatments} title="Where did each treatment go?" gap={gap}>
      <TreatmentsQuestion answers={edit @answers}/>
    </Step>
    <Step question={:complications} title="Is any of this true?" gap={gap}>
      <ComplicationsQuestion answers={edit @answers}/>
    </Step>
  </div>
}

table scale_wording(scale: Scale) -> (Str, Str) {
  :amount        => ("An amount", "length, mass, score")
  :count         => ("A count", "eggs, visits, errors")
  :yes_no        => ("Yes or no", "sprouted, passed")
  :rating        => ("A rating", "1 to 5, mild to severe")
  :category      => ("A category", "red, pink or white")
  :time_to_event => ("Time to an event", "death, relapse, failure")
}

view OutcomeQuestion(edit answers: Answers) {
  <input
    id="outcome"
    aria-label="What you measured"
    placeholder="such as leaf area"
    maxlength="60"
    value={edit @answers.outcome}
  />
  <fieldset class="choices two">
    <legend>"Each measurement is…"</legend>
    for scale in Scale.all {
      (label, hint) = scale_wording(scale)
      <Choice
        name="scale"
        label={label}
        hint={hint}
        is_picked={@answers.scale == scale}
        on.pick={@answers.scale = scale}
      />
    }
  </fieldset>
}

table repeat_wording(kind: RepeatKind) -> (Str, Str) {
  :once      => ("No, just once", "one value for each")
  :readings  => ("To be accurate", "a few readings in a row")
  :over_time => ("Over time", "before and after, weekly")
  :in_turn   => ("With each treatment", "given one after another")
}

view RepeatsQuestion(edit answers: Answers) {
  picked = @answers.repeats.kind

  <fieldset class="choices two" aria-label="Repeats">
    for kind in RepeatKind.all {
      (label, hint) = repeat_wording(kind)
      <Choice
        name="repeats"
        label={label}
        hint={hint}
        is_picked={picked == kind}
        on.pick={apply(edit @answers, :repeat(kind))}
      />
    }
  </fieldset>
  if picked is some(:readings | :over_time) {
    <div class="choices two">
      <label>
        "How many times?" <input inputmode="numeric" value={edit @answers.repeats.times}/>
      </label>
      if picked == :over_time {
        <label>
          "Call those times"
          <input placeholder="visits" maxlength="30" value={edit @answers.repeats.occasions}/>
        </label>
      }
    </div>
  }
  if picked is some(:over_time | :in_turn) and @answers.levels.size > 1 {
    <FollowedQuestion answers={edit @answers}/>
  }
  if not @answers.fresh_levels().is_empty() { <ScopeQuestion answers={edit @answers}/> }
}

view FollowedQuestion(edit answers: Answers) {
  <fieldset class="choices">
    <legend>"What did you go back to each time?"</legend>
    for level in 0..@answers.levels.size {
      <Choice
        name="followed"
        label="The same {@answers.noun(level).many}"
        hint={fresh_hint(@answers, level)}
        is_picked={@answers.repeats.level == level}
        on.pick={apply(edit @answers, :follow(level))}
      />
    }
  </fieldset>
}

fn fresh_hint(answers: Answers, followed: Size) -> Text {
  if followed + 1 == answers.levels.size { return "" }
  "with new {answers.noun(followed + 1).many}"
}

table scope_wording(scope: Scope) -> (Str, Str) {
  :whole_study => ("For the whole study", "divided equally among the times")
  :one_time    => ("For one time", "with that many new ones each time")
}

view ScopeQuestion(edit answers: Answers) {
  <fieldset class="choices two">
    <legend>
      "Did you count {counts.fresh_totals(@answers)} for the whole study or for one time?"
    </legend>
    for scope in Scope.all {
      (label, hint) = scope_wording(scope)
      <Choice
        name="scope"
        label={label}
        hint={hint}
        is_picked={@answers.repeats.scope == scope}
        on.pick={apply(edit @answers, :choose_scope(scope))}
      />
    }
  </fieldset>
}

view ComplicationsQuestion(edit answers: Answers) {
  <div class="choices">
    for complication in Complication.all {
      label = complications.statement(complication)
      <label class="choice">
        <input
          type="checkbox"
          aria-label={label}
          checked={@answers.complications.has(complication)}
          on.change={@answers.set_complication(complication, checked)}
        />
        <span>{label} <small>{complications.example(complication)}</small></span>
      </label>
    }
  </div>
}
