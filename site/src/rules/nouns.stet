// The page talks about a study in its owner's words, so it needs both forms of each noun.
import ./joining { joining_keeps_each_part }

pub data Noun { one: Text, many: Text }

// Gives "1 leaf" or "40 leaves".
pub fn Noun.counted(self, count: Int) -> Text { count.with_noun(@one, @many) }

pub fn Noun.from_plural(many: Str) -> Noun { Noun { one: singular(many), many } }

// This is a guess, which the page shows and lets people correct.
pub fn singular(plural: Str) -> Text {
  if plural.cut_text(" of ") is (head, some(rest)) { return "{singular_ending(head)} of {rest}" }
  singular_ending(plural)
}

fn singular_ending(phrase: Str) -> Text {
  if phrase.cut_last(' ') is (start, some(last)) { return "{start} {singular_word(last)}" }
  singular_word(phrase)
}

fn singular_word(word: Str) -> Text {
  if irregular(word.lower_ascii()) is some(known) { return known }
  for (ending, replacement) in endings {
    if word.strip_suffix(ending) is some(stem) and word != "s" { return "{stem}{replacement}" }
  }

  word
}

// The first ending that fits is used.
const endings: List<(Text, Text)> = [
  ("eaves", "eaf"), ("lves", "lf"), ("ies", "y"), ("sses", "ss"), ("shes", "sh"), ("ches", "ch"),
  ("xes", "x"), ("atoes", "ato"), ("itoes", "ito"), ("ae", "a"), ("ss", "ss"), ("s", ""),
]

table irregular(word: Str) -> Str? {
  "people"   => "person"
  "children" => "child"
  "women"    => "woman"
  "men"      => "man"
  "mice"     => "mouse"
  "geese"    => "goose"
  "teeth"    => "tooth"
  "feet"     => "foot"
  "nuclei"   => "nucleus"
  "species"  => "species"
  "valves"   => "valve"
  else       => none
}

// Gives "a", "a and b" or "a, b and c".
pub fn listed(items: [Text]) -> Text {
  claim every item in items { result.contains(item) }

  last = items.last() else return ""
  if items.size == 1 { return last }
  proof joining_keeps_each_part(items[..items.size - 1], ", ")
  "{items[..items.size - 1].join(", ")} and {last}"
}

pub fn paragraph(sentences: [Text]) -> Text {
  claim every sentence in sentences { result.contains(sentence) }

  proof joining_keeps_each_part(sentences, " ")
  sentences.join(" ")
}

pub fn capitalized(text: Str) -> Text {
  first = text.first_bytes(1)
  "{first.upper_ascii()}{text[first.size..]}"
}

test "the singular is guessed for the things that people study" {
  plurals: List<Text> = ["trays", "leaves", "mice", "Petri dishes", "colonies", "classes", "fish"]
  expect plurals.map(it => singular(it)).join("/") == "tray/leaf/mouse/Petri dish/colony/class/fish"
  expect singular("pairs of twins") == "pair of twins"
}

expect Noun.from_plural("leaves").counted(1) == "1 leaf"
expect Noun.from_plural("leaves").counted(1200) == "1,200 leaves"
expect listed(["a"]) == "a" and listed(["a", "b", "c"]) == "a, b and c"

expect capitalized("leaf area") == "Leaf area"
  and capitalized("") == ""
  and capitalized("µm") == "µm"
