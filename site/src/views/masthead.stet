// The page's title, and the ways to open or share a study.
import browser { window }
import icons { Icon }
import widgets/menus
import ../rules/answers { Answers }
import ../rules/examples { Example }
import ../rules/notebook
import ./copying

pub view Masthead(answers: Answers, earlier: [Answers], on.open: Answers, on.delete: Answers) {
  fn copy_link() {
    page = "{window.origin}{window.location.pathname}"
    copying.copy_text("{page}#{notebook.to_fragment(answers)}", "A link to this study is copied.")
  }

  fn start() {
    on.open(Answers {})
    Window.focus("outcome")
  }

  fn delete(study: Answers) {
    // The menu's button goes with the last study, so it can't have the focus back.
    if earlier.size == 1 { Window.focus("copy-link") }
    on.delete(study)
  }

  <header class="masthead">
    <hgroup>
      <h1>"Which statistical test?"</h1>
      <p>
        "Forty leaves aren’t always a sample of forty. Say how your study was laid out, and find out what counts."
      </p>
    </hgroup>
    <div class="row actions">
      <button class="primary" on.click={start()}>
        <Icon name={icons.pencil}/>"Describe a new study"
      </button>
      <button id="copy-link" class="ghost" on.click={copy_link()}>
        <Icon name={icons.link}/>"Copy link"
      </button>
      if not earlier.is_empty() {
        <menus.Menu class="ghost">
          view label() { <Icon name={icons.history}/>"Earlier studies" }
          for position, study in earlier key position {
            title = notebook.short_title(study)
            <div class="earlier-study" role="none">
              <menus.MenuItem on.click={on.open(study)}>{title}</menus.MenuItem>
              <menus.MenuItem aria-label="Delete {title}" on.click={delete(study)}>
                <Icon name={icons.trash}/>
              </menus.MenuItem>
            </div>
          }
        </menus.Menu>
      }
    </div>
    <div class="examples" role="group" aria-label="Examples">
      <span class="eyebrow">"Examples"</span>
      for example in Example.all {
        <button
          class="small"
          aria-pressed={answers == example.answers()}
          on.click={on.open(example.answers())}
        >
          {example.title}
        </button>
      }
    </div>
  </header>
}
