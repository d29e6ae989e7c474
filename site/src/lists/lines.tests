import ../records { record_of }
import ./samples { small_catalog, small_register }
import ./survey { surveyed }

fn pair_at(survey: Survey, position: Size) -> Bench {
  bench_of(survey, survey.rows[position]) else panic("the row can be read")
}

fn csv_rows(survey: Survey, records: [Record]) -> List<List<Text>> {
  csv.rows(as_csv(survey, Decisions.of(survey, records)), ',')
}

test "the download has every row, with its SMILES as given, its decision and its note" {
  survey = surveyed(small_catalog, small_register)
  rows = csv_rows(survey, [
    record_of(pair_at(survey, 1), decision: :relatives, note: "R-1 is quinizarin"),
  ])
  expect rows.size == 10 and rows[1..].all(row => row[7] == "unchecked")
  expect rows[0].join(",")
    == "Catalog row,Catalog,Catalog SMILES,Register row,Register,Register SMILES,"
      + "Finding,3D form,Decision,Note"
  expect rows[2].join("|")
    == "2|Alizarin, pure|O=C1c2ccccc2C(=O)c2c1ccc(O)c2O|2|R-1|O=C1c2ccccc2C(=O)c2c1c(O)ccc2O|"
      + "Isomers|unchecked|Relatives|R-1 is quinizarin"
  expect rows[3][5] == "CN(C)c1ccc(cc1)/N=N/c1ccc(cc1)S(=O)(=O)[O-].[Na+]"
  expect rows[6].join("|")
    == "7|Lithol rubine|Cc1ccc(N=Nc2c(O)c(cc3ccccc23)C([O-])=O)c(c1)S([O-])(=O)=O.[Ca+2]||||"
      + "Can't be read: [Ca+2] isn't an atom that this page can draw.|unchecked||"
  expect rows[9].join("|") == "|||7|R-6|CN(C)(C)c1ccccc1|A drawing has too many bonds|unchecked||"
}

test "no cell of the download can run as a formula" {
  rows = csv_rows(surveyed("Name,SMILES\n=1+1,C", "Name,SMILES\nB,=C"), [])
  expect rows[1][1] == "'=1+1" and rows[2][5] == "'=C"
}

const scraps: List<Text> = [
  "C", "c", "N", "O", "[Na+]", "[", "(", ")", "1", "=", "#", ".", "%", "é", "\"", ",", "\n", " ",
]

type Scraps = List<List<u8>> where 1 <= it.size <= 6

fn list_of(entries: Scraps) -> Text {
  var writer = csv.Writer.for_programs(',')
  writer.write_row(["Name", "SMILES"])
  for picks in entries {
    writer.write_row(["A", picks.map(pick => scraps[Int(pick) % scraps.size]).join("")])
  }

  writer.take_text()
}

test "every entry is in the download, however bad it is" (ours: Scraps, theirs: Scraps) {
  survey = surveyed(list_of(ours), list_of(theirs))
  rows = csv_rows(survey, [])
  for (members, count, column) in [
    (survey.catalog, ours.size, 0),
    (survey.register, theirs.size, 3),
  ] {
    expect members.size == count
    for member in members {
      row = rows.first_where(row => row[column] == "{member.item.row}") else panic("it's lost")
      expect csv.unescape_formula(row[column + 2]) == member.item.smiles
    }
  }
}

test "a row has a record's decision just when the record is about the pair that the row opens" {
  survey = surveyed("Name,SMILES\nA,CO\nA,CO\nB,CO\nA,OC\nA,N", "Name,SMILES\nB,CO\nA,CO")
  for position in 0..8 {
    record = record_of(pair_at(survey, position), decision: :duplicates)
    decisions = Decisions.of(survey, [record, Record { ..record, decision: :relatives }])
    for at, row in survey.rows {
      expected: Decision? = if record.is_about(pair_at(survey, at).key(), Identities()) {
        :duplicates
      } else {
        none
      }

      expect decisions.on(row)?.decision == expected
    }
  }
}

test "every spelling of a compound has its newest record, and no other compound has" {
  spellings = ["CS(=O)(=O)O[Na]", "[Na+].[O-]S(C)(=O)=O", "[Na]O[S+]([O-])(C)=O", "COS(=O)O[Na]"]
  list = "Name,SMILES" + spellings.map(text => "\nA,{text}").join("")
  survey = surveyed(list, list)
  duplicates = List.filled_by(survey.rows.size, Size).filter(at => {
    survey.rows[at].catalog != 3 and survey.rows[at].register != 3
  })

  (newer, older) = (each(duplicates), each(duplicates))
  decisions = Decisions.of(survey, [
    record_of(pair_at(survey, newer), decision: :duplicates),
    record_of(pair_at(survey, older), decision: :relatives),
  ])

  for at, row in survey.rows {
    expected: Decision? = if duplicates.has(at) { :duplicates } else { none }
    expect decisions.on(row)?.decision == expected
  }
}

test "rows are sifted by words, by finding and by whether a pair is undecided" {
  survey = surveyed(small_catalog, small_register)
  decisions = Decisions.of(survey, [record_of(pair_at(survey, 1), decision: :relatives)])
  (sieve, expected): (Sieve, List<Size>) = each(
    (Sieve {}, [0, 1, 2, 3, 4, 5, 6, 7, 8]),
    (Sieve { words: ["alizarin", "r-3"] }, [0]),
    (Sieve { words: ["ca+2"] }, [5]),
    (Sieve { words: ["relatives"] }, [1]),
    (Sieve { findings: ["No match", "Can't be read"] }, [4, 5, 7]),
    (Sieve { only_undecided: true }, [0, 2, 3]),
    (Sieve { words: ["alizarin"], findings: ["Isomers"], only_undecided: true }, []),
  )

  expect sieve.sift(survey, decisions) == expected
}

test "a lone entry opens on its own side, and one that can't be read doesn't open" {
  survey = surveyed(small_catalog, small_register)
  expect pair_at(survey, 4).left.name == "Indigo" and pair_at(survey, 4).right == Entry {}
  expect pair_at(survey, 7).left == Entry {} and pair_at(survey, 7).right.name == "R-4"
  expect bench_of(survey, survey.rows[5]) is none
}
