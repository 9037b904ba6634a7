// Everything that the page works out from the answers.
import extra/code_view
import widgets/tabs
import ../filled/checking { Checked, check_table }
import ../filled/conclusion { Assessed, conclude }
import ../outputs/r_script { r_script }
import ../rules/advice { Advice, advise }
import ../rules/answers { Answers }
import ../rules/design { Design }
import ../rules/gaps { Gap }
import ../rules/reconstruct { sketch }
import ../simulation/false_alarms
import ../words/complications
import ../words/outline
import ../words/referral
import ../words/shortfalls
import ./analysis { Analysis, Description, Referral, WayOut }
import ./blank_table { BlankTable }
import ./drawing { Drawing }
import ./experiment { Experiment }
import ./findings { Findings }
import ./loading
import ./verdict { Verdict }
import ./your_data { YourData }

// `design` is the study as it was described and drawn. The one with her groups stays in `assessed`.
pub view Results(answers: Answers, design: Design) {
  live advice = advise(design)
  live layout = false_alarms.layout(design)
  live checked: Checked? = loading.loaded?.text.map(text => check_table(design, text))
  live assessed: Assessed? = if @checked is some(:accepted(filled)) {
    Assessed { filled, conclusion: conclude(design, filled) }
  } else {
    none
  }

  live description = match @assessed {
    some(found) => shortfalls.description(@advice, found)
    none => referral.description(design, @advice)
  }

  <Verdict design={design} filled={@assessed?.filled}/>
  match @advice {
    :analysis(plan) => <Analysis design={design} plan={plan}/>
    :referral(obstacles) => <Referral
      design={design}
      obstacles={obstacles}
      answers={answers}
      description={@description}
    />
  }
  <Takeaways design={design} advice={@advice} description={@description}/>
  <YourData design={design} checked={@checked}/>
  if @assessed is some(found) { <Findings assessed={found} description={@description}/> }
  if @layout is some(layout) { <Experiment design={design} layout={layout}/> }
}

table Takeaway | label: Str {
  data_table   | "Data table"
  script       | "R script"
  description  | "Description"
}

view Takeaways(design: Design, advice: Advice, description: [Text]) {
  var chosen = Takeaway.data_table

  <section class="sheet takeaways" aria-label="To take with you">
    <p class="eyebrow">"To take with you"</p>
    if advice is :analysis(plan) {
      <tabs.Tabs
        id="takeaways"
        aria-label="To take with you"
        items={Takeaway.all}
        selected={@chosen}
        on.select={@chosen = value}
      >
        view label(tab) { {tab.label} }
      </tabs.Tabs>
      <tabs.Panel id="takeaways" class="panel">
        match @chosen {
          :data_table => <BlankTable design={design}/>
          :script => <code_view.Code text={r_script(design, plan)} title="analysis.R" wrap={true}/>
          :description => <Description paragraphs={description}/>
        }
      </tabs.Panel>
    } else {
      <BlankTable design={design}/>
    }
  </section>
}

// A study that needs a statistician may have no true answer to the open question, so its referral
// doesn't wait for one.
pub view NoDesign(answers: Answers, gap: Gap) {
  if gap.is_too_large {
    <Outline answers={answers} title="This study is too large for the page" reason={gap.request}/>
  } else {
    if not answers.complications.is_empty() {
      <Outline
        answers={answers}
        title={referral.headline}
        reason={answers.complications.map(it => complications.consequence(it)).join(" ")}
      />
    }
    <Unfinished answers={answers} gap={gap}/>
  }
  if loading.loaded is not none {
    <div class="row waiting-data">
      <p class="muted">"Your data will be checked again once the study has a table."</p>
      <button class="end" on.click={loading.forget()}>"Remove the data"</button>
    </div>
  }
}

view Outline(answers: Answers, title: Str, reason: Str) {
  <section class="sheet advice referral" aria-label="Your analysis">
    <p class="eyebrow">"Your analysis"</p>
    <h2>{title}</h2>
    <p>{reason}</p>
    <WayOut answers={answers}/>
    <Description paragraphs={outline.description(answers)}/>
  </section>
}

// While a question is open, there's no sample size or method, since its answer could change both.
view Unfinished(answers: Answers, gap: Gap) {
  live so_far = sketch(answers)

  <section class="sheet unfinished" aria-label="Your design so far">
    <p class="eyebrow">"Your design so far"</p>
    <h2 aria-live="polite">{gap.request}</h2>
    if @so_far is some(design) {
      <Drawing design={design}/>
    } else {
      <p class="blank-bench">"Your study is drawn here as you describe it."</p>
    }
    <p class="muted">
      "Your sample size, analysis and data table appear once the design is complete. "
      <button class="link" on.click={Window.focus("question-{gap.question.name}")}>
        "Go to question {Int(gap.question) + 1}"
      </button>
    </p>
    if answers.complications.is_empty() {
      <p class="hint">
        "If no answer fits your study, tick “{complications.statement(:other)}” in question 5, and you’ll get a description to take to a statistician."
      </p>
    }
  </section>
}
