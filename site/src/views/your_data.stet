// The filled-in table, and what's wrong with it or missing from it.
import ../filled/checking { Checked }
import ../rules/design { Design }
import ../words/checks
import ./loading { Loader }

pub view YourData(design: Design, checked: Checked?) {
  <section
    class="sheet your-data"
    class.no-data={loading.loaded is none}
    id="your-data"
    aria-label="Your data"
    tabindex="-1"
  >
    <p class="eyebrow">"Your data"</p>
    <h2 aria-live="polite">
      if loading.loaded is some(loaded) {
        {checks.headline(loaded.name, checked)}
      } else {
        "Filled in the table? Bring it back"
      }
    </h2>
    match checked {
      some(found) => <Problems design={design} checked={found}/>
      none if loading.loaded is none => <p>
        "Paste it or choose its file, with commas or tabs. The page checks it against your study, counts what’s missing, and works out the result of the commonest tests."
      </p>
      none => <p>"Save it as “CSV UTF-8” and choose it again, or paste its cells."</p>
    }
    <Loader/>
  </section>
}

view Problems(design: Design, checked: Checked) {
  <p class="summary">{checks.summary(checked)}</p>
  if checked is :accepted(filled) and filled.design.factors != design.factors {
    <p class="own-groups">"The page has used the groups in your table, and not the drawing’s."</p>
  }
  if checked is :refused(_) | :crowded(_) {
    <ul class="points cautions wrong-lines">
      for position, sentence in checks.first_explanations(design, checked) key position {
        <li>{sentence}</li>
      }
    </ul>
  }
}
