// The advised analysis, or the referral that takes its place.
import icons { Icon }
import ../rules/advice { Obstacle, Plan }
import ../rules/answers { Answers }
import ../rules/design { Design }
import ../words/guidance
import ../words/neighbors { neighbors }
import ../words/referral
import ./copying

pub view Analysis(design: Design, plan: Plan) {
  <section class="sheet advice" aria-label="Your analysis">
    <p class="eyebrow">"Your analysis"</p>
    <h2>{guidance.title(design, plan)}</h2>
    <div class="halves">
      <Points title="Why it fits" points={guidance.reasons(design, plan)} class="reasons"/>
      <Points title="Watch out for" points={guidance.cautions(design, plan)} class="cautions"/>
    </div>
    <Neighbors design={design} plan={plan}/>
  </section>
}

view Neighbors(design: Design, plan: Plan) {
  <h3>"Why not something else?"</h3>
  <dl class="neighbors">
    for position, neighbor in neighbors(design, plan) key position {
      <div>
        <dt>
          <span
            class="badge"
            class.danger={neighbor.standing == :invalid}
            class.warning={neighbor.standing == :misfit}
          >
            {neighbor.standing.label}
          </span>
          <strong>{neighbor.title()}</strong>
        </dt>
        <dd>{neighbor.reason}</dd>
      </div>
    }
  </dl>
}

pub view Referral(
  design: Design,
  obstacles: List<Obstacle>,
  answers: Answers,
  description: [Text],
) {
  <section class="sheet advice referral" aria-label="Your analysis">
    <p class="eyebrow">"Your analysis"</p>
    <h2>{referral.headline}</h2>
    <Points
      title="Why"
      points={obstacles.map(it => referral.explain(design, it))}
      class="cautions"
    />
    <WayOut answers={answers}/>
    <h3>"What to send them"</h3>
    <Description paragraphs={description}/>
  </section>
}

pub view WayOut(answers: Answers) {
  if referral.way_out(answers) is some(sentence) { <p class="way-out">{sentence}</p> }
}

pub view Description(paragraphs: [Text]) {
  <blockquote class="description">
    for position, paragraph in paragraphs key position { <p>{paragraph}</p> }
  </blockquote>
  <div>
    <button on.click={copying.copy_text(paragraphs.join("\n\n"), "The description is copied.")}>
      <Icon name={icons.clipboard}/>"Copy the description"
    </button>
  </div>
}

view Points(title: Str, points: [Text], ...div) {
  <div ...>
    <h3>{title}</h3>
    <ul class="points">
      for position, point in points key position { <li>{point}</li> }
    </ul>
  </div>
}
