import ./bench { named_entry }

fn pair(name: Str, text: Str = "CO") -> Bench {
  entry = named_entry(name, text)
  Bench { left: entry, right: entry }
}

test "a note is found again however its pair is drawn, but not on another compound" {
  var desk = Desk { bench: Bench { ..pair("A"), note: "jar 7" }, shelf: Map() }
  desk.turn_to(pair("A", text: "CN"))
  expect desk.bench.note == ""
  desk.turn_to(pair("A", text: "OC"))
  expect desk.bench.note == "jar 7" and desk.shelf.is_empty()
}

test "a pair that's renamed as one with a note has both, and takes only its own further" {
  var desk = Desk { bench: Bench { ..pair("R-1"), note: "jar 7" }, shelf: Map() }
  desk.turn_to(pair("R"))
  desk.bench = Bench { ..pair("R-1"), note: "jar 9" }
  expect desk.notes().unrecorded_on(pair("R-1").key()) == "jar 7; jar 9"
  desk.bench = Bench { ..pair("R-12"), note: "jar 9" }
  expect [pair("R-1"), pair("R-12")].map(it => desk.notes().unrecorded_on(it.key()))
    == ["jar 7", "jar 9"]
}

test "a record's own note comes first, and is handed back with the new one" {
  (written, both) = each(("jar 9", "jar 7; jar 9"), ("jar 7", "jar 7"), ("", "jar 7"))
  var desk = Desk { bench: Bench { ..pair("A"), note: written }, shelf: Map() }
  expect desk.notes().on(pair("A").key(), "jar 7") == both
  expect desk.take_note(pair("A").key(), "jar 7") == both and desk.bench.note == ""
}

test "a new pair never has the note of one that was cleared" {
  var desk = Desk { bench: Bench { note: "jar 7" }, shelf: Map() }
  desk.turn_to(pair("A"))
  desk.turn_to(Bench {})
  expect desk.bench.note == "" and desk.shelf.is_empty()
}

// Notes are saved under these texts, so spelling an identity otherwise would lose them.
test "identities are spelled as they were saved" {
  expect pair("A", text: "[Na+].[O-]c1ccccc1").key().left.identity
    == "0 0,0,0,0:1,2,6 0,1,0,0:0,3 0,1,0,0:0,4 0,1,0,0:1,5 0,1,0,0:2,5 0,1,0,0:3,4 9,0,0,0:0.8,0,0,0:"
  expect pair("A", text: "[O-]C(=O)=C").key().left.identity
    == "faulty 0,0,0,0:2 0,0,0,0:2,3,4 1,2,0,0:0,1 1,2,0,0:1,5 9,0,0,-1:1 9,0,0,0:3"
}
