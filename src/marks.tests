test "a well can have 100 faults" {
  var marks = Marks()
  for metres in 1..=100 { marks.apply(:fault(fossils.Metres(metres))) }
  expect marks.apply(:fault(101)) fails Rejection { code: :full, .. }
  marks.apply(:fault(100))
  expect marks.spans(100).size == 101
}
