// The tested values by group, or bars for yes and no.
import ../filled/conclusion { Worked }
import ../outputs/picture { mark }
import ../outputs/plot { plot, side }
import ../rules/design { Design }
import ../words/names { group_name }
import ../words/report

pub view ResultPlot(design: Design, worked: Worked) {
  <figure class="result-plot">
    if worked.plan.method == :fisher_exact {
      <Bars design={design} worked={worked}/>
    } else {
      <DotPlot design={design} worked={worked}/>
      <figcaption>{report.caption(design, worked)}</figcaption>
    }
  </figure>
}

// Times have no marks in the drawing, so they're all of one color.
fn hue(design: Design, group: Size) -> Size {
  if design.factors[0].has_named_groups() { mark(design, 0, group).hue } else { 0 }
}

view DotPlot(design: Design, worked: Worked) {
  live drawn = plot(design, worked)
  factor = design.factors[0]

  <div class="frame" role="img" aria-label="A plot of {design.outcome.name} by {factor.name}">
    <div class="ticks">
      for position, tick in @drawn.ticks key position { <span>{tick}</span> }
    </div>
    <svg viewBox="0 0 {side} {side}" preserveAspectRatio="none">
      for position in 0..@drawn.ticks.size {
        <path class="rule" d="M0 {side * position / (@drawn.ticks.size - 1)}H{side}"/>
      }
      <path class="joins" d={@drawn.joins}/>
      for group, dots in @drawn.groups key group {
        <g data-hue={hue(design, group)}>
          <path class="faint" d={dots.faint}/>
          <path class="bold" d={dots.bold}/>
        </g>
      }
    </svg>
    <div class="names">
      for group in 0..factor.groups.size {
        <span data-hue={hue(design, group)}>{group_name(factor, group)}</span>
      }
    </div>
  </div>
}

view Bars(design: Design, worked: Worked) {
  for group, cells in worked.groups key group {
    yeses = cells.count(cell => cell.value() == 1.0)
    <div class="bars" data-hue={hue(design, group)}>
      <strong>{group_name(design.factors[0], group)}</strong>
      <Bar answer="yes" count={yeses} whole={cells.size}/>
      <Bar answer="no" count={cells.size - yeses} whole={cells.size}/>
    </div>
  }
}

view Bar(answer: Str, count: Int, whole: Int) {
  <span>"{count.with_commas()} {answer}"</span>
  <div class="bar" class.no={answer == "no"} style.width="{100.0 * F64(count) / F64(whole)}%"></div>
}
