// What the page asks for, when the answers don't yet settle a design.

pub type Question = outcome | nesting | repeats | treatments | complications

// Something that has to be answered or corrected before the design is known. `reordered` is a level
// whose lists only have to be checked.
pub data Gap {
  question: Question,
  request: Text,
  is_too_large: Bool = false,
  reordered: Size? = none,
}

pub fn nesting_gap(request: Str) -> Gap { Gap { question: :nesting, request } }

pub fn repeat_gap(request: Str) -> Gap { Gap { question: :repeats, request } }

pub fn treatment_gap(request: Str) -> Gap { Gap { question: :treatments, request } }
