test "ordinals" {
  expect [1, 2, 3, 4, 11, 12, 21, 113]
      .map(n => Pass { section: 0, part: 0, number: n }.ordinal())
      .join(" ")
    == "1st 2nd 3rd 4th 11th 12th 21st 113th"
}
