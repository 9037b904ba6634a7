// A method chooser that reconstructs a study's design from plain questions.
import site
import widgets/toasts
import widgets/tooltips
import ./rules/examples { Example }
import ./rules/counts { Gap }
import ./rules/reconstruct
import ./views/questions { Questions }
import ./views/results { Results, Unfinished }

const config = site.Config { base: "./" }

var answers = Example.leaves.answers()

live progress = reconstruct.progress(@answers)
live gap: Gap? = if @progress is :unfinished(open) { open } else { none }

view Page() {
  <div class="page">
    <header class="masthead">
      <hgroup>
        <h1>"Which statistical test?"</h1>
        <p>
          "Forty leaves aren’t always a sample of forty. Say how your study was laid out, and find out what counts."
        </p>
      </hgroup>
      <Examples/>
    </header>
    <main class="workbench">
      <Questions answers={edit @answers} gap={@gap}/>
      <div class="results" id="results" tabindex="-1">
        match @progress {
          :complete(design) => <Results design={design}/>
          :unfinished(open) => <Unfinished answers={@answers} gap={open}/>
        }
      </div>
    </main>
    <toasts.ToastList/>
    <tooltips.Tooltips/>
  </div>
}

view Examples() {
  <div class="examples" role="group" aria-label="Examples">
    <span class="eyebrow">"Examples"</span>
    for example in Example.all {
      <button
        class="small"
        aria-pressed={@answers == example.answers()}
        on.click={@answers = example.answers()}
      >
        {example.title}
      </button>
    }
  </div>
}
