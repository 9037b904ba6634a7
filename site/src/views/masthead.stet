// The page's title, and the ways to open or share a study.
import browser { window }
import icons { Icon }
import widgets/menus
import ../rules/answers { Answers }
import ../rules/examples { Example }
import ../rules/notebook
import ./copying

pub view Masthead(answers: Answers, earlier: [Answers], on.open: Answers) {
  fn copy_link() {
    page = "{window.origin}{window.location.pathname}"
    copying.copy_text("{page}#{notebook.to_fragment(answers)}", "A link to this study is copied.")
  }

  fn start() {
    on.open(Answers {})
    Window.focus("outcome")
  }

  <header class="masthead">
    <hgroup>
      <h1>"Which statistical test?"</h1>
      <p>
        "Forty leaves aren’t always a sample of forty. Say how your study was laid out, and find out what counts."
      </p>
    </hgroup>
    <div class="row actions">
      <button class="primary" on.click={start()}>
        <Icon name={icons.pencil}/>"Describe a new study"
      </button>
      <button class="ghost" on.click={copy_link()}><Icon name={icons.link}/>"Copy link"</button>
      if not earlier.is_empty() {
        <menus.Menu class="ghost">
          view label() { <Icon name={icons.history}/>"Earlier studies" }
          for position, study in earlier key position {
            <menus.MenuItem on.click={on.open(study)}>{notebook.short_title(study)}</menus.MenuItem>
          }
        </menus.Menu>
      }
    </div>
    <div class="examples" role="group" aria-label="Examples">
      <span class="eyebrow">"Examples"</span>
      for example in Example.all {
        <button
          class="small"
          aria-pressed={answers == example.answers()}
          on.click={on.open(example.answers())}
        >
          {example.title}
        </button>
      }
    </div>
  </header>
}
