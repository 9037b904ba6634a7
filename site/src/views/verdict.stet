// What counts as independent, and the sample size of each treatment.
import ../filled/checking { Filled }
import ../filled/coverage { units_with_data }
import ../outputs/picture { mark }
import ../rules/design { Design, Factor }
import ../words/summary
import ./drawing { Drawing }

pub view Verdict(design: Design, filled: Filled?) {
  <section class="sheet verdict" aria-label="Your design">
    <p class="eyebrow">"Your design"</p>
    <h2 aria-live="polite">{summary.headline(design)}</h2>
    <ol class="ladder">
      for tier in 0..design.nesting.tiers.size {
        <li>
          <strong>{summary.units_counted(design.nesting, tier)}</strong>
          <small>{summary.tier_role(design, tier)}</small>
        </li>
      }
    </ol>
    <Drawing design={design}/>
    for index, factor in design.factors if factor.kind != :time key index {
      <SampleSizes design={design} index={index} factor={factor} filled={filled}/>
    }
  </section>
}

view SampleSizes(design: Design, index: Size, factor: Factor, filled: Filled?) {
  noun = design.nesting.noun(factor.given_to)

  <div class="sizes">
    <h3>"Sample size " <small>"for {factor.name}, {summary.placement(design, factor)}"</small></h3>
    <dl>
      if factor.kind == :number {
        <div>
          <dt>"in all"</dt><dd><i>"n"</i>" = {design.nesting.counted(factor.given_to)}"</dd>
          <WithData filled={filled} index={index} group={0}/>
        </div>
      }
      for group in 0..factor.groups.size {
        shown = mark(design, index, group)
        <div data-hue={shown.hue}>
          <dt>
            <span class="dot" aria-hidden="true">{shown.letter}</span>
            <span class="name">{shown.name}</span>
          </dt>
          <dd><i>"n"</i>" = {noun.counted(design.sample_size(factor, group))}"</dd>
          <WithData filled={filled} index={index} group={group}/>
        </div>
      }
    </dl>
  </div>
}

view WithData(filled: Filled?, index: Size, group: Size) {
  if filled is some(found) {
    <dd class="with-data">
      "{units_with_data(found.design, found.values, found.design.factors[index], group).with_commas()} with data"
    </dd>
  }
}
