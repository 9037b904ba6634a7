// A method chooser that reconstructs a study's design from plain questions.
import router
import site
import storage
import widgets/toasts
import widgets/tooltips
import ./rules/answers { Answers }
import ./rules/examples { Example }
import ./rules/gaps { Gap }
import ./rules/notebook { Deletion, Notebook }
import ./rules/reconstruct
import ./views/loading
import ./views/masthead { Masthead }
import ./views/questions { Questions }
import ./views/results { NoDesign, Results }
import ./words/summary

const config = site.Config { base: "./" }

live saved = storage.slot(
  "notebook",
  Notebook { current: Example.leaves.answers() },
  on.outside_change: load(),
)

// The fields are tied to this, and everything else on the page is worked out from it.
var answers: Answers = @saved.value.current

live progress = reconstruct.progress(@answers)
live gap: Gap? = if @progress is :unfinished(open) { open } else { none }

// A filled-in table is for the study that was open after this many switches.
var switches = @saved.value.switches

fn load() {
  @answers = @saved.value.current
  if @switches != @saved.value.switches { loading.forget() }
  @switches = @saved.value.switches
}

task save {
  restart on @answers

  latest = @answers
  if latest != @saved.value.current { @saved.change(it => it.current = copy latest) }
}

fn open_study(study: Answers) {
  latest = @answers
  if study != latest { loading.forget() }
  @saved.change(it => {
    it.current = copy latest
    it.open(study)
  })

  @answers = study
  @switches = @saved.value.switches
}

// The deletions whose Undo is still on offer, in the order that they were made.
var undoable: List<Deletion> = []

action delete_study(study: Answers) {
  overlap if running

  others = @undoable
  deletion = @saved.change(it => it.delete(study, others)) else return
  @undoable.push(deletion)
  notice = "Deleted “{notebook.short_title(study)}”."
  if await toasts.show_with_button(notice, "Undo", duration: 30s) {
    @saved.change(it => it.restore(deletion))
  }

  @undoable.retain(other => other != deletion)
}

task open_shared_link {
  restart on router.fragment()

  fragment = router.fragment()
  if not notebook.is_study_fragment(fragment) { return }

  // The study leaves the address, or a reload would undo any changes to it.
  router.replace("#")
  match notebook.from_fragment(fragment) {
    some(study) => open_study(study)
    none => toasts.show("That link is damaged, so its study couldn’t be opened.", kind: :error)
  }
}

view Page() {
  <div class="page">
    <Masthead
      answers={@answers}
      earlier={@saved.value.earlier}
      on.open={open_study(value)}
      on.delete={delete_study(value)}
    />
    <main class="workbench">
      <div class="asking">
        <Questions answers={edit @answers} gap={@gap}/>
        if @progress is :complete(design) {
          <button class="primary peek" on.click={Window.scroll_to("results")}>
            "{summary.headline(design)} ↓"
          </button>
        }
      </div>
      <div class="results" id="results">
        match @progress {
          :complete(design) => <Results answers={@answers} design={design}/>
          :unfinished(open) => <NoDesign answers={@answers} gap={open}/>
        }
        <p class="hint">
          "This page’s advice comes from your design and not your data, so it’s only as good as your answers. Nothing that you type or load is sent anywhere."
        </p>
      </div>
    </main>
    <toasts.ToastList/>
    <tooltips.Tooltips/>
  </div>
}
