// The data that the tests of the server load. It's Ann's unless a connection is given, and the
// ranges are made up.
import ./client { run_all, run_batch, send }

pub fn load_north_well() {
  run_all("ann", [
    "SPECIES young 10 20",
    "SPECIES middle 30 40",
    "SPECIES old 50 60",
    "SPECIES long 5 55",
    "WELL north 500",
    "SAMPLE north n1 100 core young long",
    "SAMPLE north n2 200 cuttings middle young",
    "SAMPLE north n3 300 core old long",
  ])
}

// Young rock lies under old rock. Its species come with the north well.
pub fn load_south_well() {
  run_all("ann", [
    "WELL south 400",
    "SAMPLE south s1 100 core middle",
    "SAMPLE south s2 200 core old",
    "SAMPLE south s3 300 core young",
  ])
}

// Two species that never met, and two wells with no samples.
pub fn load_empty_wells() {
  run_all("ann", ["SPECIES Old 60 70", "SPECIES Young 10 20", "WELL v 1000", "WELL w 1000"])
}

// The same, but v has a core of Young and is committed, so that a search can start from it.
pub fn load_young_core() {
  load_empty_wells()
  run_all("ann", ["SAMPLE v v1 100 core Young"])
  expect send("ann", "COMMIT v") == "OK 1"
}

// A well w with only cuttings, in which Y has fallen.
pub fn load_cuttings() {
  run_all("ann", [
    "SPECIES A 10 20",
    "SPECIES B 18 30",
    "SPECIES C 28 40",
    "SPECIES Y 2 18",
    "WELL w 1000",
    "SAMPLE w w1 200 cuttings A",
    "SAMPLE w w2 400 cuttings A B Y",
    "SAMPLE w w3 600 cuttings A B C",
  ])
}

// The same, but w also has a deeper sample of each kind, and a well v has a core.
pub fn load_cuttings_and_cores() {
  load_cuttings()
  run_all("ann", [
    "SPECIES D 38 50",
    "SPECIES E 21 25",
    "SAMPLE w w4 800 cuttings C D",
    "SAMPLE w w5 800 core D",
    "WELL v 500",
    "SAMPLE v v1 100 core E",
  ])
}

// A row of LIST SPECIES then has 68 bytes, and each of the 100 rows of LIST SAMPLES w has 32,515.
pub fn load_long_rows(connection: Str, species_count: Size) {
  names = List.filled_by(species_count, n => "x{n}".pad_end(64, '_'))
  run_batch(connection, names.map(name => "SPECIES {name} 1 2"))
  run_all(connection, ["WELL w 1000"])
  finds = names[..500].join(" ")
  for n in 0..100 {
    run_all(connection, ["SAMPLE w s{n.zero_pad(2)} {100 + n} core {finds}"])
  }
}
