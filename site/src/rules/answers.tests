test "names are tidied, and a blank one gets a stand-in" {
  expect name_or("  leaf \n area ", "outcome") == "leaf area"
  answers = Answers { levels: [Level { many: "trays" }, Level { many: "plants" }, Level {}] }
  expect answers.noun(2) == Noun { one: "thing", many: "things" }
}
