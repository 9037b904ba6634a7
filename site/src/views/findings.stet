// What an accepted table gets: its result, or the reason that there's none.
import ../filled/checking { Value }
import ../filled/conclusion { Conclusion }
import ../rules/design { Design }
import ../words/report
import ../words/shortfalls
import ./analysis { Description }
import ./worked { WorkedOut }

pub view Findings(design: Design, values: [Value], conclusion: Conclusion, description: [Text]) {
  is_too_few = conclusion is :too_little(_)

  <section
    class="sheet findings"
    class.short={is_too_few or conclusion is :still_referred}
    aria-label="Your result"
  >
    <p class="eyebrow">"Your result"</p>
    <h2>{report.headline(design, conclusion)}</h2>
    for position, note in shortfalls.notes(design, conclusion) key position {
      <p class="note">{note}</p>
    }
    if shortfalls.unequal_means(design, values, conclusion) is some(warning) {
      <p class="alert warning">{warning}</p>
    }
    if conclusion is :worked(worked) { <WorkedOut design={design} worked={worked}/> }
    if is_too_few {
      <h3>"What to send them"</h3>
      <Description paragraphs={description}/>
    }
  </section>
}
