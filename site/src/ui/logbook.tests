import random
import test_tabs { BrowserTab, css, role, wait }
import ../drawing/camera { sheet_width }
import ../drawing/point { Point }
import ../examples { Example }
import ./visits { download_records, enter_smiles, open_page, open_pair }

with test_tabs

// Each row's pair, decision, verdict and note.
fn rows(tab: BrowserTab) -> List<Text> {
  cells = tab.texts(css(".logbook tbody td:nth-child(-n + 4)"))
  cells.chunks(4).list().map(row => row.join(" | "))
}

const first_row = "Alizarin / Quinizarin | Relatives | Isomers | "

test "a pair is recorded once, however often it's decided, and is there after a reload" {
  tab = open_page()
  tab.click("Drawing error")
  tab.click("Relatives")
  tab.click("Relatives")
  tab.type("Note for the record", "Shelf 4")
  tab.press("enter")
  wait(1s)
  tab.reload()
  wait(1s)
  expect rows(tab) == ["{first_row}Shelf 4"]
  expect tab.texts(css(".decision [aria-pressed=true]")) == ["Relatives"]
  expect tab.value("Note for the record") == "Shelf 4"
}

test "calling two different compounds duplicates is questioned first" {
  tab = open_page()
  tab.click("Duplicates")
  expect tab.is_visible("The page didn't find these to be the same compound.")
  tab.press("escape")
  expect rows(tab) == []
  tab.click("Duplicates")
  tab.click("Record anyway")
  expect rows(tab) == ["Alizarin / Quinizarin | Duplicates | Isomers | "]
}

test "calling two salts of one dye duplicates is questioned, and calling them relatives isn't" {
  acid = "CN(C)c1ccc(cc1)N=Nc1ccc(cc1)S(=O)(=O)O"
  tab = open_pair(acid, acid + "[K]")
  expect tab.texts(css(".verdict h2")) == ["Same skeleton, another salt or hydrate"]
  tab.click("Duplicates")
  expect tab.is_visible("The page didn't find these to be the same compound.")
  tab.press("escape")
  tab.click("Relatives")
  wait(1s)
  tab.reload()
  wait(1s)
  expect rows(tab)
    == ["Alizarin / Quinizarin | Relatives | Same skeleton, another salt or hydrate | "]
}

test "calling one compound relatives is questioned, and so is taking a slip of the pen as drawn" {
  (example, decision, doubt) = each(
    (
      "Upside down",
      "Relatives",
      "The page found these to be the same compound, unless their 3D form differs.",
    ),
    ("A slip of the pen", "Relatives", "One of the drawings has an atom with too many bonds."),
    ("A slip of the pen", "Duplicates", "One of the drawings has an atom with too many bonds."),
  )

  tab = open_page()
  tab.click(example)
  tab.click(decision)
  expect tab.is_visible("Record them as {decision.lower_ascii()}?") and tab.is_visible(doubt)
  tab.click("Cancel")
  expect rows(tab) == []
}

test "a record reopens with its pins, and a half-written note stays with its own pair" {
  tab = open_page()
  tab.click("O1 in the catalog")
  tab.click("O1 in the register")
  tab.click("Relatives")
  tab.click("Added groups")
  tab.type("Note for the record", "unfinished")
  tab.click("Upside down")
  tab.click("Duplicates")
  expect rows(tab) == ["Helianthin / Methyl orange | Duplicates | Same compound | ", first_row]

  tab.click("Alizarin / Quinizarin")
  expect tab.value("Name in the register") == "Quinizarin" and tab.is_visible("Unpin O1")
}

test "a pair is no longer shown as recorded once a molecule changes, but is if it's only mirrored" {
  tab = open_page()
  tab.click("Relatives")
  tab.click(role(:tab, "Sketch"))
  tab.click("Mirror the catalog's drawing")
  expect tab.is_visible("Recorded as")
  tab.click("Copy the catalog's")
  expect tab.is_visible("Record this pair as") and rows(tab) == [first_row]
}

// Drags the pointer between two points of the opening pair's alizarin.
fn stroke(tab: BrowserTab, from: Point, to: Point) {
  scale = tab.bounding_box(css("#left")).width / sheet_width
  tab.point_at(css("#left"), from.x * scale, from.y * scale)
  tab.pointer_down()
  tab.point_at(css("#left"), to.x * scale, to.y * scale)
  tab.pointer_up()
}

test "a pair has its record again once an erased bond is drawn back" {
  tab = open_page()
  tab.type("Note for the record", "jar 7")
  tab.click("Relatives")
  points = Example.moved.bench().left.drawing.points
  tab.click(role(:tab, "Sketch"))
  tab.click("Erase")
  stroke(tab, (points[0] + points[1]) * 0.5, (points[0] + points[1]) * 0.5)
  expect tab.is_visible("Record this pair as") and tab.value("Note for the record") == ""
  tab.click("Bond")
  stroke(tab, points[0], points[1])
  expect tab.texts(css(".formula"))[0] == "C₁₄H₈O₄"
  expect tab.texts(css(".decision [aria-pressed=true]")) == ["Relatives"]
  expect tab.value("Note for the record") == "jar 7"
  tab.click("Drawing error")
  expect rows(tab) == ["Alizarin / Quinizarin | Drawing error | Isomers | jar 7"]
}

test "a slip of the pen keeps its record in another order, but not once it's corrected" {
  tab = open_page()
  tab.click("A slip of the pen")
  tab.click("Drawing error")
  enter_smiles(tab, "catalog", "O=N(=O)C1=C(O)C2=CC=CC=C=2C(N(=O)=O)=C1")
  expect tab.is_visible("Recorded as")
  enter_smiles(tab, "catalog", "OC1=C(C=C(N(=O)=O)C2=CC=CC=C12)N(=O)=O")
  expect tab.is_visible("Record this pair as") and rows(tab).size == 1
}

test "the list says that 3D form is unchecked, and a deleted record can be restored" {
  tab = open_page()
  tab.click("Relatives")
  expect tab.has_text(css(".logbook thead"), "Verdict (3D unchecked)")
  tab.click("Delete Alizarin / Quinizarin")
  expect rows(tab) == []
  tab.click("Restore")
  expect rows(tab) == [first_row]
}

test "the download has the differences, and says that 3D form is unchecked" {
  tab = open_page()
  tab.click("Added groups")
  tab.type("Note for the record", "from snails, not plants")
  tab.click("Relatives")
  lines = download_records(tab).text().lines()
  expect lines.size == 2
  expect lines[1].cut(',').1
    == `Indigo,C₁₆H₁₀N₂O₂,Tyrian purple,C₁₆H₈Br₂N₂O₂,"Different, with much in common",`
      + `The register adds Br at C8. The register adds Br at C17.,unchecked,Relatives,"from snails, not plants"`
}

test "the download begins with one byte order mark" {
  tab = open_page()
  tab.click("Relatives")
  expect download_records(tab).body.starts_with("\u{feff}Recorded,")
}

test "two tabs share the bench and the records, and one's Undo can't take back the other's work" {
  (first, second) = (open_page(), open_page())
  first.click("Relatives")
  first.click("Added groups")
  wait(1s)
  second.click("Upside down")
  second.click("Duplicates")
  wait(1s)
  expect first.value("Name in the catalog") == "Helianthin" and first.is_disabled("Undo")
  expect rows(first).size == 2 and rows(second) == rows(first)
}

test "a decision in one tab doesn't wipe the note that was written in another" {
  (first, second) = (open_page(), open_page())
  first.click("Relatives")
  wait(1s)
  first.type("Note for the record", "Shelf 4")
  first.press("enter")
  wait(1s)
  second.click("Drawing error")
  wait(1s)
  expect rows(first) == ["Alizarin / Quinizarin | Drawing error | Isomers | Shelf 4"]
}

test "a decision doesn't wipe a note that's written in another tab while it's being questioned" {
  (first, second) = (open_page(), open_page())
  first.click("Relatives")
  wait(1s)
  second.click("Duplicates")
  first.type("Note for the record", "Shelf 4")
  wait(1s)
  second.click("Record anyway")
  wait(1s)
  expect rows(first) == ["Alizarin / Quinizarin | Duplicates | Isomers | Shelf 4"]
}

test "a note that's written while the decision is being questioned goes into a first record too" {
  (first, second) = (open_page(), open_page())
  second.click("Duplicates")
  first.type("Note for the record", "Shelf 4")
  first.click("Added groups")
  wait(1s)
  second.click("Record anyway")
  wait(1s)
  expect rows(first) == ["Alizarin / Quinizarin | Duplicates | Isomers | Shelf 4"]
  first.click("Delete Alizarin / Quinizarin")
  first.click("A moved group")
  expect first.value("Note for the record") == ""
}

test "a note follows its pair through sketching, and typing it can still be undone" {
  tab = open_page()
  tab.type("Note for the record", "jar 7")
  enter_smiles(tab, "catalog", "CCO")
  tab.click("A moved group")
  expect tab.value("Note for the record") == ""
  for expected in ["jar 7", "jar 7", ""] {
    tab.click("Undo")
    expect tab.value("Note for the record") == expected
  }
}

test "a note that's renamed onto a recorded pair is shown with the record's, and joins it" {
  set_time_limit(120s)
  (second, both) = each(("second", "first; second"), ("first", "first"))
  tab = open_page()
  tab.type("Note for the record", "first")
  tab.click("Relatives")
  tab.type("Name in the catalog", "Alizarine")
  expect tab.value("Note for the record") == ""
  tab.type("Note for the record", second)
  tab.type("Name in the catalog", "Alizarin")
  expect tab.value("Note for the record") == both
  wait(1s)
  tab.reload()
  wait(1s)
  expect tab.value("Note for the record") == both
  expect download_records(tab).text().lines()[1].ends_with(",Relatives,first")
  tab.click("Relatives")
  expect rows(tab) == [first_row + both] and tab.value("Note for the record") == both
}

test "typing over a note from the shelf and one that was brought along replaces both, in one step" {
  tab = open_page()
  tab.type("Name in the catalog", "A")
  tab.type("Note for the record", "jar 7")
  tab.click("A moved group")
  tab.type("Note for the record", "jar 9")
  tab.type("Name in the catalog", "A")
  expect tab.value("Note for the record") == "jar 7; jar 9"
  tab.type("Note for the record", "jar 8")
  expect tab.value("Note for the record") == "jar 8"
  tab.click("Undo")
  expect tab.value("Note for the record") == "jar 7; jar 9"
}

test "a note is recorded without the spaces around it, even if its field was never left" {
  (tab, other) = (open_page(), open_page())
  tab.type("Note for the record", " jar 7 ")
  wait(1s)
  other.click("Relatives")
  expect other.value("Note for the record") == "jar 7"
}

test "Undo doesn't bring one pair's note to another" {
  tab = open_page()
  tab.click("Added groups")
  tab.type("Note for the record", "from snails")
  while tab.value("Name in the catalog") == "Indigo" { tab.click("Undo") }
  expect tab.value("Note for the record") == ""
}

test "a name that's typed is one step to undo, and a recorded note doesn't go on to the next pair" {
  tab = open_page()
  tab.type("Name in the catalog", " No. 114 ")
  tab.press("enter")
  expect tab.value("Name in the catalog") == "No. 114"
  tab.click("Undo")
  expect tab.value("Name in the catalog") == "Alizarin" and tab.is_disabled("Undo")

  tab.type("Note for the record", "Shelf 4")
  tab.click("Relatives")
  tab.type("Name in the register", "R-8")
  expect tab.value("Note for the record") == "" and rows(tab) == ["{first_row}Shelf 4"]
}

type Interruption = reload | decide | decide_elsewhere | look_at_another_pair | clear_a_drawing

test "what's typed stays with its pair, whatever comes before the field is left" {
  set_time_limit(240s)
  (tab, other) = (open_page(), open_page())
  (field, is_recorded) = each(
    ("Name in the catalog", false),
    ("Note for the record", false),
    ("Note for the record", true),
  )

  if is_recorded { tab.click("Relatives") }
  wait(1s)
  tab.type(field, "Shelf 4")
  wait(1s)
  match each(Interruption.all) {
    :reload => tab.reload()
    :decide => tab.click("Drawing error")
    :decide_elsewhere => other.click("Drawing error")
    :look_at_another_pair => {
      tab.click("Added groups")
      expect tab.value(field) != "Shelf 4"
      tab.click("Undo")
    }
    :clear_a_drawing => {
      tab.click(role(:tab, "Sketch"))
      tab.click("Clear the catalog's drawing")
      tab.click("Undo")
    }
  }

  wait(1s)
  expect tab.value(field) == "Shelf 4" and other.value(field) == "Shelf 4"
}

test "restoring a deleted record asks before it replaces a newer one" {
  (answer, kept) =
    each(("Cancel", "Drawing error | Isomers | new"), ("Replace it", "Relatives | Isomers | old"))
  tab = open_page()
  tab.type("Note for the record", "old")
  tab.click("Relatives")
  tab.click("Delete Alizarin / Quinizarin")
  tab.type("Note for the record", "new")
  tab.click("Drawing error")
  tab.click("Restore")
  expect rows(tab) == ["Alizarin / Quinizarin | Drawing error | Isomers | new"]
  tab.click(answer)
  expect rows(tab) == ["Alizarin / Quinizarin | {kept}"]
}

type Sample = alizarin | indigo
type Name = first | second

type Step =
  | open(Sample)
  | rename(Name)
  | write
  | decide
  | next_match_and_undo
  | undo_an_opening(Sample)
  | reload
  | change_tabs

const every_step: List<Step> = [
  :open(:alizarin), :open(:indigo), :rename(:first), :rename(:second), :write, :write, :write,
  :decide, :next_match_and_undo, :undo_an_opening(:alizarin), :undo_an_opening(:indigo), :reload,
  :change_tabs,
]

fn label_of(sample: Sample) -> Str {
  if sample == :alizarin { "A moved group" } else { "Added groups" }
}

// The model has each pair's notes, whether they're recorded or not. Every note is a word of its
// own.
test "every note is with its own pair, and with no other, whatever is done" {
  set_time_limit(240s)
  var rng = random.new(each(0..8)), steps = every_step + every_step
  rng.shuffle(edit steps)
  var tab = open_page(), other = open_page()
  var shown: (Sample, Name?) = (:alizarin, none), count = 0
  var kept = Map<(Sample, Name?), List<Text>>(), recorded = Map<(Sample, Name?), List<Text>>()
  var carried = List<Text>()
  for step in [Step.write] + steps + [:open(:indigo), :open(:alizarin)] {
    match step {
      :open(sample) | :undo_an_opening(sample) => {
        tab.click(label_of(sample))
        next = if step is :open(_) { (sample, none) } else { shown }
        if step is :undo_an_opening(_) and shown != (sample, none) { tab.click("Undo") }
        kept.get_or_insert(shown, []).append(carried)
        carried = kept.swap_remove(next) else []
        shown = next
      }
      :rename(name) => {
        tab.type("Name in the catalog", name.name)
        shown.1 = name
      }
      :write | :decide => {
        count += 1
        carried = (kept.swap_remove(shown) else []) + carried
        if step == :write {
          tab.type("Note for the record", "{tab.value("Note for the record")} note{count}")
          carried.push("note{count}")
        } else {
          tab.click("Drawing error")
        }

        if step == :decide or recorded.has(shown) {
          recorded.get_or_insert(shown, []).append(replace(edit carried, []))
        }
      }
      :next_match_and_undo => if tab.is_visible("Next match") {
        tab.click("Next match")
        tab.click("Undo")
      }
      :reload => tab.reload()
      :change_tabs => (tab, other) = (other, tab)
    }

    wait(1s)
    expected = (recorded.get(shown) else []) + (kept.get(shown) else []) + carried
    expect tab.value("Note for the record").replace(";", "").trim() == expected.join(" ")
  }

  expect rows(tab).size == recorded.size
}

test "Undo doesn't bring a recorded note back, for another pair to take" {
  tab = open_page()
  tab.click("Added groups")
  tab.type("Note for the record", "jar 7")
  tab.click("Next match")
  tab.click("Relatives")
  for button in each(["Undo"], ["Undo", "Undo", "Redo"], ["Undo", "Undo", "Undo", "Redo", "Redo"]) {
    tab.click(button)
  }

  expect tab.value("Note for the record") == "jar 7"
  enter_smiles(tab, "catalog", "CCO")
  expect tab.value("Note for the record") == ""
}
