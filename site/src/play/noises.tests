test "a harder knock is louder up to a limit, and the faintest is silent" {
  expect of(:knocked(0, 50.0)).is_empty()
  expect of(:knocked(0, 700.0))[0].volume == 0.25
  expect of(:knocked(0, 90000.0))[0].volume == 0.5
}
