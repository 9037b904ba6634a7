import ../rules/studies { design_of }

test "three or more units in a row are named as a range" {
  design = design_of(:coffee)
  expect units_are(design, [11]) == "Person 12 is"
  expect units_are(design, [0, 1, 3, 5, 6, 7, 8, 11]) == "People 1, 2, 4, 6 to 9 and 12 are"
}
