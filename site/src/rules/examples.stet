// Studies to start from. Each shows a different way in which measurements hang together.
import ./answers { Answers, Level, Repeats, Treatment }

pub table Example | title: Str {
  leaves          | "Leaves in trays"
  diets           | "Mice over time"
  coffee          | "Coffee crossover"
  field           | "Split-plot field"
  classes         | "Uneven classes"
  trial           | "Simple trial"
  tanks           | "Only two tanks"
}

pub fn Example.answers(self) -> Answers {
  start = Answers { has_nothing_outside: true, scale: :amount, repeats: Repeats { kind: :once } }
  match self {
    :leaves => Answers {
      ..start,
      outcome: "leaf area",
      levels: [level(4, "trays"), level(8, "plants"), level(40, "leaves")],
      treatments: [Treatment { name: "temperature", groups: ["cool", "warm"], level: 0 }],
    }
    :diets => Answers {
      ..start,
      outcome: "body mass",
      levels: [level(6, "cages"), level(18, "mice")],
      repeats: Repeats { kind: :over_time, times: "4", occasions: "weeks", level: 1 },
      treatments: [Treatment { name: "diet", groups: ["standard", "high fat"], level: 0 }],
    }
    :coffee => Answers {
      ..start,
      outcome: "reaction time",
      levels: [level(12, "people")],
      repeats: Repeats { kind: :in_turn },
      treatments: [Treatment { name: "drink", groups: ["decaf", "espresso"] }],
    }
    :field => Answers {
      ..start,
      outcome: "yield",
      levels: [level(3, "fields"), level(6, "strips"), level(18, "plots")],
      treatments: [
        Treatment { name: "watering", groups: ["irrigated", "dry"], level: 1 },
        Treatment { name: "variety", groups: ["early", "mid", "late"], level: 2 },
      ],
    }
    :classes => Answers {
      ..start,
      outcome: "test score",
      levels: [
        level(6, "classes"),
        Level { ..level(131, "pupils"), spread: "24, 18, 22, 27, 15, 25" },
      ],
      treatments: [Treatment { name: "teaching", groups: ["lectures", "projects"], level: 0 }],
    }
    :trial => Answers {
      ..start,
      outcome: "recovery",
      scale: :yes_no,
      levels: [level(60, "patients")],
      treatments: [Treatment { name: "medicine", groups: ["placebo", "drug"] }],
    }
    :tanks => Answers {
      ..start,
      outcome: "growth",
      levels: [level(2, "tanks"), level(50, "fish")],
      treatments: [Treatment { name: "water", groups: ["normal", "acidified"], level: 0 }],
    }
  }
}

pub fn level(total: Int, many: Str) -> Level { Level { many, total: "{total}" } }
