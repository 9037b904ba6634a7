// Everything that the page works out from the answers.
import ../rules/advice { advise }
import ../rules/answers { Answers }
import ../rules/counts { Gap }
import ../rules/design { Design }
import ../rules/reconstruct { sketch }
import ./analysis { Analysis, Referral }
import ./drawing { Drawing }
import ./verdict { Verdict }

pub view Results(design: Design) {
  live advice = advise(design)

  <Verdict design={design}/>
  match @advice {
    :analysis(plan) => <Analysis design={design} plan={plan}/>
    :referral(obstacles) => <Referral design={design} obstacles={obstacles}/>
  }
}

// While a question is open, there's no sample size or method, since its answer could change both.
pub view Unfinished(answers: Answers, gap: Gap) {
  live so_far = sketch(answers)

  <section class="sheet unfinished" aria-label="Your design so far">
    <p class="eyebrow">"Your design so far"</p>
    <h2 aria-live="polite">{gap.request}</h2>
    if @so_far is some(design) {
      <Drawing design={design}/>
    } else {
      <p class="blank-bench">"Your study is drawn here as you describe it."</p>
    }
    <p class="muted">
      "Your sample size, analysis and data table appear once the design is complete. "
      <button class="link" on.click={Window.focus("question-{gap.question.name}")}>
        "Go to question {Int(gap.question) + 1}"
      </button>
    </p>
  </section>
}
