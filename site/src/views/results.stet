// Everything that the page works out from the answers.
import ../rules/answers { Answers }
import ../rules/design { Design }
import ../rules/reconstruct { reconstruct }
import ./verdict { Verdict }

pub view Results(answers: Answers) {
  live design: Design? = some(reconstruct(answers)) catch _ { none }

  <div class="results" id="results">
    if @design is some(design) { <Verdict design={design}/> }
  </div>
}
