import ./chemistry/molecule { Atom }
import ./chemistry/smiles
import ./compare/verdict { Verdict }
import ./drawing/layout
import ./drawing/point { Point }
import ./drawing/pose { Pose }
import ./examples { Example }

pub fn named_entry(name: Str, text: Str) -> Entry {
  Entry { name, drawing: layout.draw(smiles.read(text)) }
}

pub fn bench_of(left: Str, right: Str) -> Bench {
  Bench { left: named_entry("", left), right: named_entry("", right) }
}

pub fn comparison_on(bench: Bench) -> Comparison {
  bench.question().answer() else panic("both have atoms")
}

test "each example has the verdict that it's there to show" {
  verdicts = Example.all.map(example => example.bench().question().answer()?.verdict)
  expected: List<Verdict?> = [:isomers, :same, :related, :related, :same, :tautomers, :faulty]
  expect verdicts == expected
}

test "mirroring, turning and dragging leave the whole comparison as it was" {
  var bench = Example.all[each(0..7)].bench()
  before = bench.question().answer()
  bench.change(:left, :repose(Pose { flip: -1.0, angle: 2.0 }))
  bench.change(:right, :move_atom(3, Point { x: 500.0 }))
  expect bench.question().answer() == before
}

test "a pin stays with its atom when an earlier one is erased, and goes with its own" {
  var bench = bench_of("CCO", "CCCO")
  bench.pin(Pair { left: 2, right: 3 })
  bench.change(:left, :erase_atom(0))
  bench.change(:right, :erase_atom(1))
  expect bench.pins == [Pair { left: 1, right: 2 }]
  bench.change(:right, :erase_atom(2))
  expect bench.pins == []
}

test "a pin goes when its atom becomes another element, or its drawing is replaced" {
  var bench = bench_of("CCO", "CCO")
  bench.pin(Pair { left: 0, right: 0 })
  bench.pin(Pair { left: 2, right: 2 })
  bench.change(:left, :put_atom(bench.left.drawing.points[2], Atom { element: :sulfur }))
  expect bench.pins == [Pair { left: 0, right: 0 }]
  bench.change(:right, :replace(bench.right.drawing))
  expect bench.pins == []
}

test "pinning an atom again moves its pin, unless the new pin is refused" {
  var bench = bench_of("CCO", "CCO")
  bench.pin(Pair { left: 0, right: 0 })
  bench.pin(Pair { left: 0, right: 1 })
  expect bench.pin(Pair { left: 0, right: 2 }) fails Refusal.different_elements
  expect bench.pins == [Pair { left: 0, right: 1 }]
}

test "a drawing can't grow past the limit" {
  var bench = bench_of("C".repeat(79), "C")
  bench.change(:left, :put_atom(Point { y: 500.0 }, Atom { element: :oxygen }))
  expect bench.change(
    :left,
    :put_atom(Point { y: 600.0 }, Atom { element: :oxygen }),
  ) fails TooManyAtoms {}
}
