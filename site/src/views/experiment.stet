// Shows what it costs to count every measurement, by rerunning the person's own design.
import ../outputs/picture { mark }
import ../rules/design { Design }
import ../simulation/anova { mean }
import ../simulation/false_alarms { Layout, Likeness, is_alarm, runs }

pub view Experiment(design: Design, layout: Layout) {
  var likeness: Likeness = 50
  var chosen_run: Size? = none
  live tested = false_alarms.run_all(layout, @likeness)

  // The first false alarm is shown to begin with, since that's what there is to learn from.
  live run: Size = @chosen_run else @tested.find_where(it => is_alarm(it.by_measurement)) else 0
  live invented = false_alarms.invent(layout, @likeness, @run)

  // The same run stays in the plot, so that its dots can be seen to drift apart.
  fn set_likeness(percent: Likeness) {
    @chosen_run = @run
    @likeness = percent
  }

  noun = design.nesting.noun(0)

  <section class="sheet experiment" aria-label="Why it matters">
    <p class="eyebrow">"Why it matters"</p>
    <h2>"What if {design.factors[layout.factor].name} did nothing at all?"</h2>
    <p>
      "Here is your study, run {runs} times with made-up amounts and no real effect, and given a plain {if layout.groups == 2 { "t test" } else { "ANOVA" }} in two ways. Every “significant” result is a false alarm, and an honest test raises about 1 in 20."
    </p>
    <div class="halves">
      <div class="stack">
        <Legend design={design} layout={layout}/>
        <Plot design={design} layout={layout} invented={@invented}/>
        <div class="row">
          <small class="caption">"Run {@run + 1}. Each column is one {noun.one}."</small>
          <button class="small end" on.click={@chosen_run = (@run + 1) % runs}>"Next run"</button>
        </div>
      </div>
      <div class="stack">
        <Tally
          title="Counting {design.nesting.measurements()} measurements"
          p_values={@tested.map(it => it.by_measurement)}
          run={@run}
        />
        <Tally
          title="Counting {design.nesting.counted(0)}"
          p_values={@tested.map(it => it.by_cluster)}
          run={@run}
        />
      </div>
    </div>
    <label>
      <span>
        "Suppose that "
        <strong>"{@likeness}%"</strong>
        " of the variation comes from differences between {noun.many}"
      </span>
      <input
        type="range"
        aria-label="Variation between {noun.many}"
        min="0"
        max="90"
        step="5"
        value={@likeness}
        on.input={set_likeness(value)}
      />
    </label>
  </section>
}

view Legend(design: Design, layout: Layout) {
  <div class="row">
    for group in 0..layout.groups {
      shown = mark(design, layout.factor, group)
      <small data-hue={shown.hue}><span class="dot"></span>" {shown.name}"</small>
    }
  </div>
}

view Tally(title: Str, p_values: [F64?], run: Size) {
  <div class="tally">
    <h3>{title}</h3>
    if p_values[run] is some(shown) {
      <p>
        <strong>"{p_values.count(p => is_alarm(p))} of {runs}"</strong> " runs raise a false alarm"
      </p>
      <div class="runs" aria-hidden="true">
        for position, p in p_values key position {
          <span class.alarm={is_alarm(p)} class.shown={position == run}></span>
        }
      </div>
      <small>"Run {run + 1}: {p_text(shown)}"</small>
    } else {
      <p>"No test is possible, with only one in each group."</p>
    }
  </div>
}

fn p_text(p: F64) -> Text {
  number = if p < 0.001 { "p < 0.001" } else { "p = {p.to_fixed(3)}" }
  "{number}, {if is_alarm(p) { "a false alarm" } else { "no alarm" }}"
}

const plot_width = 360.0
const plot_height = 220.0

// The values have a standard deviation of 1, and the plot has room for 3.5 either way.
fn height_of(value: F64) -> F64 { plot_height * (0.5 - value / 7.0) }

view Plot(design: Design, layout: Layout, invented: [List<F64>]) {
  column = plot_width / F64(invented.size)

  <svg
    viewBox="0 0 {plot_width} {plot_height}"
    role="img"
    aria-label="One run’s made-up values, with a line at each {design.nesting.noun(0).one}’s mean"
  >
    for position, values in invented key position {
      left = column * (F64(position) + 0.2)
      width = column * 0.6
      <g data-hue={mark(design, layout.factor, layout.clusters[position].group).hue}>
        for index, value in values key index {
          <circle
            cx={left + width * (F64(index) + 0.5) / F64(values.size)}
            cy={height_of(value)}
            r="3.5"
          />
        }
        <rect x={left} y={height_of(mean(values)) - 1.5} width={width} height="3" rx="1.5"/>
      </g>
    }
  </svg>
}
