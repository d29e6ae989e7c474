// The check is proved to pass only alternations. These show that the words mean what they should.
import ../chemistry/smiles
import ./skeleton

fn allows(drawn: Str, other: Str) -> Bool {
  molecule = smiles.read(drawn)
  is_allowed(molecule, skeleton.of(molecule), smiles.read(other))
}

test allows {
  "C1=CC=CC=C1", "C1=CC=CC=C1"          => true
  "C1=CC=CC=C1", "C=1C=CC=CC=1"         => true
  "C1#CC=CC=C1", "C1=C=CC=CC=1"         => true
  "C1=CC=CC=C1", "C1=CC=CC=[C-]1"       => false
  "C1=CC=CCC1", "C1C=CC=CC1"            => false
  "C1=CC=CC=C1", "N=1C=CC=CC=1"         => false
  "S1C=CC=C1", "S1=CC=CC=1"             => false
  "P1(C=C1)#P1C=C1", "P1(=CC=1)P1=CC=1" => false
}
