// The advised analysis, or the referral that takes its place.
import ../rules/advice { Plan }
import ../rules/design { Design }
import ../words/guidance

pub view Analysis(design: Design, plan: Plan) {
  <section class="sheet advice" aria-label="Your analysis">
    <p class="eyebrow">"Your analysis"</p>
    <h2>{guidance.title(design, plan)}</h2>
    <div class="halves">
      <Points title="Why it fits" points={guidance.reasons(design, plan)} class="reasons"/>
      <Points title="Watch out for" points={guidance.cautions(design, plan)} class="cautions"/>
    </div>
  </section>
}

view Points(title: Str, points: [Text], ...div) {
  <div ...>
    <h3>{title}</h3>
    <ul class="points">
      for position, point in points key position { <li>{point}</li> }
    </ul>
  </div>
}
