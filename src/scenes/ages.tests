// The ages and contradictions that follow from finds, displacements and faults.
import server/scenarios
import ./client { ok_or_code, rows, run_all, send, sign_in, with_server }
import ./sample_wells { load_north_well, load_south_well }

with scenarios

// ## Ages

test "each bound comes from the tightest find above or below, and names it" {
  with_server(() => {
    load_north_well()
    expect send("ann", "AGE north 0") == "OK - 20:n1:young consistent"
    expect send("ann", "AGE north 100") == "OK 10:n1:young 20:n1:young consistent"
    expect send("ann", "AGE north 100.01") == "OK 10:n1:young 55:n3:long consistent"
    expect send("ann", "AGE north 300") == "OK 50:n3:old 55:n3:long consistent"
    expect send("ann", "AGE north 500") == "OK 50:n3:old - consistent"
    expect ok_or_code("ann", "AGE north 500.01") == "bad"
    expect ok_or_code("ann", "AGE south 1") == "missing"
  })
}

test "cuttings set a minimum age, but a young fossil in them sets no maximum" {
  with_server(() => {
    load_north_well()
    expect send("ann", "AGE north 199.99") == "OK 10:n1:young 55:n3:long consistent"
    expect send("ann", "AGE north 200") == "OK 30:n2:middle 55:n3:long consistent"
  })
}

test "a tie for a bound is settled by depth, sample and species, in any order of loading" {
  with_server(() => {
    run_all("ann", ["SPECIES a 1 2", "SPECIES B 1 2", "WELL w 100"])
    var samples = ["s9 10", "s10 10", "r9 20", "r10 20"]
    if each(false, true) { samples.reverse() }
    for sample in samples { expect send("ann", "SAMPLE w {sample} core a B") == "OK" }
    for depth in [10, 15, 20] {
      expect send("ann", "AGE w {depth}") == "OK 1:s10:B 2:r9:a consistent"
    }
  })
}

test "a revised range changes the ages" {
  with_server(() => {
    load_north_well()
    run_all("ann", ["SPECIES middle 33.9 40"])
    expect send("ann", "AGE north 200") == "OK 33.9:n2:middle 55:n3:long consistent"
  })
}

// ## Marks

test "a displaced find sets neither bound, and stays in its sample" {
  with_server(() => {
    load_north_well()
    run_all("ann", ["DISPLACE north n1 young"])
    expect send("ann", "AGE north 100") == "OK 5:n1:long 55:n3:long consistent"
    expect rows("ann", "LIST SAMPLES north")[0] == "n1 100.00 core long young"

    run_all("ann", ["RESTORE north n1 young"])
    expect send("ann", "AGE north 100") == "OK 10:n1:young 20:n1:young consistent"
  })
}

test "no bound reaches across a fault, and the rock at its depth is below it" {
  with_server(() => {
    load_north_well()
    run_all("ann", ["FAULT north 300", "FAULT north 150", "FAULT north 500"])
    expect send("ann", "AGE north 149.99") == "OK 10:n1:young - consistent"
    expect send("ann", "AGE north 150") == "OK - - consistent"
    expect send("ann", "AGE north 299.99") == "OK 30:n2:middle - consistent"
    expect send("ann", "AGE north 300") == "OK 50:n3:old 55:n3:long consistent"
    expect send("ann", "AGE north 500") == "OK - - consistent"

    run_all("ann", ["UNFAULT north 300"])
    expect send("ann", "AGE north 150") == "OK - 55:n3:long consistent"
  })
}

test "cuttings under a fault set a minimum, until the fossil that fell across it is displaced" {
  with_server(() => {
    run_all("ann", ["SPECIES Old 60 70", "SPECIES Young 10 20", "WELL a 2000"])
    run_all("ann", ["SAMPLE a a1 900 cuttings Old", "SAMPLE a a2 1100 cuttings Young Old"])
    run_all("ann", ["FAULT a 1000"])
    expect send("ann", "AGE a 1100") == "OK 60:a2:Old - consistent"
    run_all("ann", ["DISPLACE a a2 Old"])
    expect send("ann", "AGE a 1100") == "OK 10:a2:Young - consistent"
  })
}

test "a mark has to refer to something in the well" {
  with_server(() => {
    load_north_well()
    for request in [
      "DISPLACE south n1 young",
      "DISPLACE north n4 young",
      "DISPLACE north n1 old",
      "RESTORE north n1 young",
      "UNFAULT north 150",
      "ROLLBACK south",
    ] {
      expect ok_or_code("ann", request) == "missing"
    }

    for depth in ["0", "500.01"] { expect ok_or_code("ann", "FAULT north {depth}") == "bad" }
    expect rows("ann", "LIST MARKS north") == []
  })
}

test "marks belong to their session, until it rolls them back" {
  with_server(() => {
    load_north_well()
    run_all("ann", ["DISPLACE north n3 old", "DISPLACE north n1 young"])
    run_all("ann", ["FAULT north 250", "FAULT north 50", "FAULT north 50"])
    expect rows("ann", "LIST MARKS north")
      == ["fault 50.00", "fault 250.00", "displaced n1 young", "displaced n3 old"]

    sign_in("ann-laptop")
    expect rows("ann-laptop", "LIST MARKS north") == []

    run_all("ann", ["ROLLBACK north"])
    expect rows("ann", "LIST MARKS north") == []
  })
}

test "a profile covers every depth of each stretch" {
  with_server(() => {
    load_north_well()
    expect send("ann", "COMMIT north") == "OK 1"
    run_all("ann", ["FAULT north 300"])
    expect rows("ann", "PROFILE north") == [
      "stretch 0.00 299.99 consistent",
      "interval 0.00 99.99 - 20:n1:young",
      "interval 100.00 100.00 10:n1:young 20:n1:young",
      "interval 100.01 199.99 10:n1:young -",
      "interval 200.00 299.99 30:n2:middle -",
      "stretch 300.00 500.00 consistent",
      "interval 300.00 300.00 50:n3:old 55:n3:long",
      "interval 300.01 500.00 50:n3:old -",
    ]
    expect rows("ann", "PROFILE north COMMITTED")[0] == "stretch 0.00 500.00 consistent"
    expect ok_or_code("ann", "PROFILE north DRAFT") == "bad"
  })
}

// ## Contradictions

test "a contradiction names both finds, and a mark or a fault resolves it" {
  with_server(() => {
    load_north_well()
    load_south_well()
    expected: List<Text> = [
      "south 100.00 30:s1:middle 300.00 20:s3:young",
      "south 200.00 50:s2:old 300.00 20:s3:young",
    ]
    expect rows("ann", "CONTRADICTIONS") == expected
    expect rows("ann", "CONTRADICTIONS south") == expected
    expect rows("ann", "CONTRADICTIONS north") == []
    expect send("ann", "AGE south 200") == "OK 50:s2:old 20:s3:young contradictory"

    // The bounds don't cross here, but they can't be trusted either.
    expect send("ann", "AGE south 0") == "OK - 20:s3:young contradictory"

    run_all("ann", [each("DISPLACE south s3 young", "FAULT south 300")])
    expect rows("ann", "CONTRADICTIONS") == []
    expect send("ann", "AGE south 200") == "OK 50:s2:old 60:s2:old consistent"
  })
}

test "species whose ranges only touch can't be in one core, but can be in cuttings" {
  with_server(() => {
    run_all("ann", ["SPECIES before 66 70", "SPECIES after 60 66", "WELL w 100"])
    run_all("ann", ["SAMPLE w loose 20 cuttings before after"])
    expect rows("ann", "CONTRADICTIONS w") == []
    run_all("ann", ["SAMPLE w solid 10 core before after"])
    expect rows("ann", "CONTRADICTIONS w") == ["w 10.00 66:solid:before 10.00 66:solid:after"]
  })
}
