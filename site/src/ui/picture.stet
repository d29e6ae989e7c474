// Draws a skeletal formula inside an <svg>.
import ../chemistry/molecule { Molecule }
import ../drawing/figure { Figure, Lettering }
import ../drawing/point { Point }

pub view Structure(figure: Figure, points: List<Point>) {
  <g class="bonds">
    for at, line in figure.lines(points) key at {
      <line x1={line.from.x} y1={line.from.y} x2={line.to.x} y2={line.to.y}/>
    }
  </g>
  for at, lettering in figure.letterings(points) key at { <Letters lettering={lettering}/> }
}

view Letters(lettering: Lettering) {
  Lettering { at, element, hydrogens, charge, flank } = lettering
  half_width = if element.symbol.size > 1 { 9.5 } else { 6.5 }

  <g class="letters {element.name}" transform="translate({at.x} {at.y})">
    if flank == :before {
      <text x={-half_width} text-anchor="end">{hydrogens}</text>
    }
    <text text-anchor="middle">{element.symbol}</text>
    if flank is :above | :below {
      <text y={if flank == :above { -14.0 } else { 14.0 }} x="-6">
        {hydrogens}
      </text>
    }
    <text x={half_width}>
      if flank == :after { {hydrogens} }
      <tspan dy="-3">{charge}</tspan>
    </text>
  </g>
}

// Rings the atoms that have too many bonds.
pub view Faults(molecule: Molecule, points: List<Point>) {
  for atom in molecule.overbonded_atoms() {
    <circle class="fault" cx={points[atom].x} cy={points[atom].y} r="11"/>
  }
}
