// The design as boxes within boxes, with a dot for each measurement.
import ../outputs/picture { Figure, Mark, picture }
import ../rules/design { Design }
import ../words/summary

pub view Drawing(design: Design) {
  live figures = picture(design)

  <figure class="drawing">
    <div class="bench" role="img" aria-label="A drawing of {summary.inside_out(design.nesting)}">
      <Figures figures={@figures}/>
    </div>
    <figcaption>
      "Each dot is one measurement of {design.outcome.name}."
      if design.nesting.size_of(0) < design.nesting.measurements() {
        " Dots in the same box tend to be alike, so they aren’t independent."
      }
    </figcaption>
  </figure>
}

view Figures(figures: [Figure]) {
  <div
    class="figures"
    class.repeats={figures.any(it => it.is_repeat)}
    class.dots={figures.any(it => it.shape is :dot)}
  >
    for position, figure in figures key position {
      hue = figure.marks.first()?.hue
      match figure.shape {
        :box(inside) => <div class="unit" data-hue={hue}>
          <div class="unit-label">
            <span>{figure.label}</span>
            for mark in figure.marks key mark.letter { <Tag mark={mark}/> }
          </div>
          <Figures figures={inside}/>
        </div>
        :dot => <span class="dot" data-hue={hue} data-tip={figure.label}>
          {figure.marks.map(it => it.letter).join("")}
        </span>
        :more(count) => <span class="more" data-hue={hue} data-tip={figure.label}>
          "+{count.with_commas()}"
        </span>
      }
    }
  </div>
}

view Tag(mark: Mark) {
  <span class="tag" data-hue={mark.hue}>{mark.name}</span>
}
