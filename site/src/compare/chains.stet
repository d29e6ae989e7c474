// Matches two molecules across chains that differ in length.
