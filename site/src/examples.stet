// Pairs and lists to try.
import ./bench { Bench, Entry, Side }
import ./chemistry/smiles
import ./drawing/layout
import ./drawing/pose { Pose }
import ./lists/listing { Listing }

// `color` is roughly the dye's own.
pub table Example | label: Str           | color: Literal {
  moved           | "A moved group"      | "#c2372f"
  upside_down     | "Upside down"        | "#e8842a"
  added           | "Added groups"       | "#7a2a74"
  replaced        | "Replaced atoms"     | "#2b3a8f"
  charge          | "A wandering charge" | "#1668c7"
  tautomers       | "A moved hydrogen"   | "#e4572e"
  slip            | "A slip of the pen"  | "#e3bb12"
}

const indigo = "O=C1C(=C2Nc3ccccc3C2=O)Nc2ccccc21"

pub fn Example.bench(self) -> Bench {
  match self {
    :moved => Bench {
      left: entry("Alizarin", "OC1=C(O)C=CC2=C1C(=O)C1=CC=CC=C1C2=O"),
      right: entry("Quinizarin", "OC1=CC=C(O)C2=C1C(=O)C=1C=CC=CC=1C2=O", turn: 150.0),
    }
    :upside_down => Bench {
      left: entry("Helianthin", "CN(C)c1ccc(cc1)N=Nc1ccc(cc1)S(=O)(=O)O[Na]"),
      right: entry("Methyl orange", "CN(C)c1ccc(cc1)N=Nc1ccc(cc1)S(=O)(=O)[O-].[Na+]", turn: 180.0),
    }
    :added => Bench {
      left: entry("Indigo", indigo),
      right: entry("Tyrian purple", "O=C1C(=C2Nc3cc(Br)ccc3C2=O)Nc2cc(Br)ccc21", turn: 30.0),
    }
    :replaced => Bench {
      left: entry("Indigo", indigo),
      right: entry("Thioindigo", indigo.replace("N", "S"), is_mirrored: true),
    }
    :charge => Bench {
      left: entry("Methylene blue", "CN(C)C1=CC=C2N=C3C=CC(=[N+](C)C)C=C3SC2=C1.[Cl-]"),
      right: entry("Basic Blue 9", "CN(C)C1=CC=C2N=C3C=CC(N(C)C)=CC3=[S+]C2=C1.[Cl-]", turn: 180.0),
    }
    :tautomers => Bench {
      left: entry("Sudan I", "C1=CC=CC=C1N=NC1=C(O)C=CC2=CC=CC=C12"),
      right: entry(
        "Solvent Yellow 14",
        "C1=CC=CC=C1NN=C1C(=O)C=CC2=CC=CC=C12",
        turn: 60.0,
        is_mirrored: true,
      ),
    }
    :slip => Bench {
      left: entry("Martius yellow", "OC1=C(C=C(N(=O)=O)C2=CC=CC=C1=2)N(=O)=O"),
      right: entry(
        "Acid Yellow 24",
        "OC1=C(C=C([N+](=O)[O-])C2=CC=CC=C12)[N+](=O)[O-]",
        turn: 90.0,
      ),
    }
  }
}

fn entry(name: Str, text: Str, turn: F64 = 0.0, is_mirrored: Bool = false) -> Entry {
  molecule = smiles.read(text) catch problem { panic("an example is misspelled: {problem.why}") }
  pose = Pose { flip: if is_mirrored { -1.0 } else { 1.0 }, angle: turn.to_radians() }
  Entry { name, drawing: layout.draw(molecule).after(:repose(pose)) }
}

const catalog = """
  Name,SMILES
  Alizarin,O=C1c2ccccc2C(=O)c2c1ccc(O)c2O
  Malachite green,CN(C)c1ccc(cc1)C(c1ccccc1)=C1C=CC(C=C1)=[N+](C)C.[Cl-]
  Methylene blue,CN(C)c1ccc2nc3ccc(cc3[s+]c2c1)N(C)C.[Cl-]
  Helianthin,CN(C)c1ccc(cc1)N=Nc1ccc(cc1)S(=O)(=O)O[Na]
  Sudan I,Oc1ccc2ccccc2c1N=Nc1ccccc1
  Indigo,{indigo}
  Martius yellow,OC1=C(C=C(N(=O)=O)C2=CC=CC=C1=2)N(=O)=O
  Lithol rubine,Cc1ccc(N=Nc2c(O)c(cc3ccccc23)C([O-])=O)c(c1)S([O-])(=O)=O.[Ca+2]
  """

const register = """
  Name,SMILES
  Acid Orange 52,CN(C)c1ccc(cc1)N=Nc1ccc(cc1)S(=O)(=O)[O-].[Na+]
  Basic Blue 9,CN(C)C1=CC=C2N=C3C=CC(=[N+](C)C)C=C3SC2=C1.[Cl-].O.O.O
  Basic Green 4,CN(C)c1ccc(cc1)[C+](c1ccccc1)c1ccc(cc1)N(C)C.OC(=O)C(=O)[O-]
  Mordant Red 11,OC1=C(O)C2=C(C=C1)C(=O)C1=CC=CC=C1C2=O
  Solvent Orange 86,O=C1c2ccccc2C(=O)c2c1c(O)ccc2O
  Solvent Yellow 2,CN(C)c1ccc(cc1)N=Nc1ccccc1
  Solvent Yellow 14,O=C1C=Cc2ccccc2C1=NNc1ccccc1
  """

pub fn list_on(side: Side) -> Listing {
  listing.read(if side == :left { catalog } else { register }) catch refusal {
    panic("an example is misspelled: {refusal.why}")
  }
}
