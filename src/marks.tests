test "a well can have 100 faults" {
  var marks = Marks()
  for metres in 1..=100 { marks.apply(:fault(fossils.Metres(metres))) }
  expect marks.apply(:fault(101)) fails Rejection { code: :full, .. }
  marks.apply(:fault(100))
  expect marks.spans(100).size == 101
}

test "too many faults refuse a merge before a find that's both picked and displaced does" {
  find = FindId { sample: "s", species: "a" }
  var mine = Marks(), latest = Marks()
  mine.apply(:pick(find))
  latest.apply(:displace(find))
  for metres in 1..=100 { latest.apply(:fault(fossils.Metres(metres))) }

  mine.apply(:fault(100))
  expect Marks.merge(Marks(), mine, latest) fails Rejection { code: :conflict, .. }
  mine.apply(:fault(101))
  expect Marks.merge(Marks(), mine, latest) fails Rejection { code: :full, .. }
}
