// The lots and buildings that the tests of several subjects share. Each lot ends with a line break,
// so allowances can be added to it.

// It's L-shaped, with an inward bend at (12, 12), and its ground is at about 100.
pub const bent_lot: Str = embed "../../examples/bent.lot"
pub const house: Str = embed "../../examples/house.obj"

// It's 12 by 30, on level ground. Allowances that are added to it begin on line 9.
pub const plain_lot = """
  corner 0 0 ground 0
  line street start 9 slope 45deg
  corner 12 0 ground 0
  line east start 3 slope 45deg
  corner 12 30 ground 0
  line rear start 3 slope 45deg
  corner 0 30 ground 0
  line west start 3 slope 45deg

  """

// The limit is 3 at the inward bend, and rises from there in every direction.
pub const sloping_lot = """
  corner 0 0 ground 0
  line south start 50 slope 1:1
  corner 40 0 ground 0
  line east start 50 slope 1:1
  corner 40 20 ground 5
  line bend south start 3 slope 1:1
  corner 20 20 ground 0
  line bend west start 3 slope 1:1
  corner 20 40 ground 5
  line north start 50 slope 1:1
  corner 0 40 ground 0
  line west start 50 slope 1:1

  """

pub const lot_in_feet = """
  corner 0 0 ground 0
  line street start 30 slope 45deg
  corner 50 0 ground 0
  line east start 10 slope 45deg
  corner 50 100 ground 0
  line rear start 10 slope 45deg
  corner 0 100 ground 0
  line west start 10 slope 45deg

  """

// Its gable is 2 from the west line and 4 wide, and is halfway through the limit if `peak` is 6.
pub fn dormer(name: Str, y: Int, peak: Str = "6") -> Text {
  "o {name}\nv 2 {y - 2} 4\nv 2 {y + 2} 4\nv 2 {y} {peak}\nv 4 {y} 6\n"
    + "f -4 -3 -2\nf -4 -2 -1\nf -3 -1 -2\n"
}
