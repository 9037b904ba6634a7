// The pieces that the questions are made of.
import icons { Icon }
import ../rules/gaps { Gap, Question }

// A numbered question, which ends with what it still needs if `gap` is about it.
pub view Step(question: Question, title: Str, gap: Gap?, children: view()) {
  <section
    class="step"
    class.is-open={gap?.question == question}
    id="question-{question.name}"
    tabindex="-1"
  >
    <h2><span class="step-number">"{Int(question) + 1}"</span>{title}</h2>
    children()
    if gap is some(open) and open.question == question {
      <p class="request">{open.request}</p>
    }
  </section>
}

pub view Choice(name: HtmlName, label: Str, hint: Str = "", is_picked: Bool, on.pick) {
  <label class="choice">
    <input type="radio" name={name} aria-label={label} checked={is_picked} on.change={on.pick()}/>
    <span>
      {label} if not hint.is_empty() { <small>{hint}</small> }
    </span>
  </label>
}

pub view RemoveButton(label: Str, on.click) {
  <button
    type="button"
    class="ghost icon small"
    aria-label={label}
    data-tip={label}
    on.click={on.click()}
  >
    <Icon name={icons.x}/>
  </button>
}

pub view AddButton(label: Str, on.click) {
  <button type="button" class="ghost small add" on.click={on.click()}>
    <Icon name={icons.plus}/>{label}
  </button>
}
