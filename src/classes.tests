test "a total on a boundary joins the higher class" {
  classes: Classes = [
    Class { name: "C", from: 0 },
    Class { name: "B", from: 20 },
    Class { name: "A", from: 30 },
  ]
  totals: List<Marks> = [0, 19.75, 20, 29.75, 30, 40]
  expect totals.map(total => class_of(classes, total)) == [0, 0, 1, 1, 2, 2]
}
