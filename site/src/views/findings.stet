// What an accepted table gets: its result, or the reason that there's none.
import ../filled/conclusion { Assessed }
import ../words/report
import ../words/shortfalls
import ./analysis { Description }
import ./worked { WorkedOut }

pub view Findings(assessed: Assessed, description: [Text]) {
  design = assessed.filled.design
  conclusion = assessed.conclusion
  is_too_few = conclusion is :too_little(_)

  <section
    class="sheet findings"
    class.short={is_too_few or conclusion is :still_referred}
    aria-label="Your result"
  >
    <p class="eyebrow">"Your result"</p>
    <h2>{report.headline(design, conclusion)}</h2>
    for position, note in shortfalls.notes(design, conclusion) key position {
      <p class="note">{note}</p>
    }
    if shortfalls.unequal_means(assessed) is some(warning) {
      <p class="alert warning">{warning}</p>
    }
    if conclusion is :worked(worked) { <WorkedOut design={design} worked={worked}/> }
    if is_too_few {
      <h3>"What to send them"</h3>
      <Description paragraphs={description}/>
    }
  </section>
}
