// Ways to get a study's script and take it apart, for its tests to share.
import ../rules/advice { Plan, advise }
import ../rules/answers { Answers }
import ../rules/design { Design }
import ../rules/reconstruct { reconstruct }
import ./r_script { r_script }

pub data Script { design: Design, plan: Plan, text: Text }

// A study that's referred has none.
pub fn script_if_advised(study: Answers) -> Script? {
  design = reconstruct(study)
  :analysis(plan) = advise(design) else return none
  Script { text: r_script(design, plan), design, plan }
}

pub fn script_for(study: Answers) -> Script {
  script_if_advised(study) else panic("it's supported")
}

// Its lines, without the comments and the empty ones.
pub fn Script.code(self) -> List<Text> {
  @text.lines().map(line => Text(line.cut('#').0.trim_end())).filter(line => not line.is_empty())
}

// What it does once the table has been read, starting with the line that drops the empty rows.
pub fn Script.steps(self) -> List<Text> {
  code = @code()
  start = code.find_where(line => line.starts_with("study <- study[")) else panic("it drops them")
  code[start..]
}

// What follows each `start` in the text, up to the next `end`.
pub fn between(text: Str, start: Str, end: Str) -> List<Text> {
  text.split_text(start).list()[1..].map(rest => Text(rest.cut_text(end).0))
}
