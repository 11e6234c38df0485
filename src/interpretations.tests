import codec
import ./fossils { Range }
import ./marks { FindId }

// The commit in the test below, as the last build without picks encoded it.
const saved_before_picks: List<Text> = [
  "84e2068e9b8eb95fe1824ed8b1f2a2038c0fc0ab85eda1054414503b9f604e730ef64173c020bd19f40141618283",
  "399fa21a40420f1a80841e822c7b04a900198713a1054414503b9f604e730ef64173c020bd19f40141618283399f",
  "a21a40420f1a80841e60822c7b04a9198813191027601910270103828efe97fe61198813618244144e7341734162",
]

test "a commit that was saved before there were picks is read as it was, and has none" {
  var marks = Marks()
  marks.apply(:displace(FindId { sample: "s", species: "b" }))
  marks.apply(:fault(50))
  range = Range { youngest: 1, oldest: 2 }
  find = Find { sample: "s", species: "a", depth: 5, kind: :core, range }

  saved = codec.from_hex(saved_before_picks.join("")) else panic("it's hex")
  expect bytes.try_decode<Interpretation>(saved) == Interpretation(3, [find], marks, 100)
}
