import ./geometry { vector }

const square = "v 0 0 1\nv 1 0 1\nv 1 1 1\nv 0 1 1\n"

// Lists each solid's name and its number of triangles.
fn summary(statements: Str) -> Text {
  building = parse(square + statements, 0) catch mistake {
    return "{mistake.line else 0}: {mistake.message}"
  }

  building.solids.map(solid => "{solid.name}={solid.triangles().size}").join(", ")
}

test "an exporter's file is read exactly" {
  file = "\u{feff}# Exported\r\nmtllib a.mtl\r\nv 1 2 3 1\r\nv -1.5 0 1e-2 0.5 0.5 0.5\r\n"
    + "v 0 0 0\r\nvt 0 0\r\nvn 0 0 1\r\nusemtl tile\r\ns off\r\nf 1/1/1 2//1 -1 # roof\r\n"
  triangle = Triangle { a: vector(100, 200, 300), b: vector(-150, 0, 1), c: vector(0, 0, 0) }
  building = parse(file, 1)
  expect building.grid == Grid { places: 2 }
  expect building.solids.map(solid => (solid.name, solid.triangles())) == [("building", [triangle])]
  expect parse(file, 4).grid == Grid { places: 4 }
}

test "objects name the solids, or groups do if there are none" {
  expect summary("f 1 2 3\no wing #1\nf 1 2 3 4\no wing #2\nf 1 2 3")
    == "building=1, wing #1=2, wing #2=1"
  expect summary("o house\ng roof\nf 1 2 3\ng wall\nf 1 3 4") == "house=2"
  expect summary("g default\ng a\nf 1 2 3\ng b\nf 1 2 3\ng a\nf 1 3 4") == "a=2, b=1"
}

test "a mistake says where it is" {
  expect parse("# empty", 0) fails Mistake { line: none, message: "the building has no faces" }
  expect summary("o shed\no house\nf 1 2 3 4") == "5: \"shed\" has no faces"
  expect summary(each("v 1 2", "v 1 2 3 4 5")) == "5: expected `v X Y Z`"
  expect summary(each("v 1 2 nan", "v 1 2 3 nan")) == "5: expected a number, but found \"nan\""
  expect summary("f 1 2") == "5: a face needs at least three corners"
  expect summary("surf 0 1") == "5: can't check \"surf\", since only flat faces are supported"
  expect summary("\nf 1 3 2 4") == "6: {face.Flaw.tangled.message}"
  expect summary("v 0 1 2\nf 1 2 3 5") == "6: {face.Flaw.warped.message}"
}

test "the first vertex that no face uses is refused, unless a line or a face is malformed" {
  unused = "no face uses this vertex, so the file may have been joined to another or cut short"
  expect summary(each("", "f 2 3 4", "f 3 3 3")) == "1: {unused}"
  expect summary("f 1 2 3 4\nv 0 0 1") == "6: {unused}"
  expect summary("f 1 2 3 4\no shed\nv 9 9 9") == "7: {unused}"

  expect summary("f 1 2 3\nv 1 2") == "6: expected `v X Y Z`"
  expect summary("v 9 9 9\nf 1 3 2 4") == "6: {face.Flaw.tangled.message}"
}

test "a face can't hide behind a carriage return, or in a continued line" {
  before = each("# roof", "s off", "o house")
  expect summary("f 1 2 3\n{before}\rf 1 3 4") == "6: a carriage return needs a line feed after it"
  expect summary("{each("s off", "g a", "f 1 2 3")} \\\nf 1 2 3")
    == "5: a line can't be continued with \\"
  expect summary("# C:\\\r\r\nf 1 2 3 4") == "building=2"
}

test "a corner or a face can't hide in text that isn't needed" {
  corner = each("3/3\u{a0}4/4", "3/3,4/4", "3//14//1", "3/x")
  expect summary("f 1 2 {corner}") == "5: \"{corner}\" isn't the number of a vertex above this line"
  expect summary("f 1 2 3\nvn 0 0 1f 1 3 4") == "6: \"vn\" has too many values"
  expect summary("f 1 2 3\n# roof\u{2028}f 1 3 4") == "6: a line has to end with LF or CR LF"

  // A crash or a broken download leaves zeros in place of the rest of a file.
  expect summary("f 1//1 2//1 3//\u{0}\u{0}\u{0}\u{0}")
    == "5: this line has a zero byte, so the file is damaged or isn't plain text"
}

// Each face is still a face without its last corner, so that losing one could go unnoticed.
const exported = """
  v 0 0 1
  v 1 0 1
  v 1 1 1
  v 0 1 1
  v -1 1 1
  v -1 0 1
  vt 0 0
  f 1/1/1 2/1/1 3/1/1 4/1/1
  vn 0 0 1
  f 1//1 3//1 4//1 5//1
  s off
  f 1 4 5 6
  """

// What an editor may show as the end of a line, and the zero that a crash leaves.
const stray_breaks: List<Text> = ["\r", "\u{b}", "\u{c}", "\u{85}", "\u{2028}", "\u{2029}", "\u{0}"]

fn expect_refused_or_same(whole: Str, at: Size, damage: Str, rest: Str) {
  building = parse("{whole[..at]}{damage}{rest}", 0) catch mistake {
    expect mistake.line == whole[..at].count("\n") + 1
    return
  }

  expect building.solids.map(solid => solid.triangles())
    == parse(whole, 0).solids.map(solid => solid.triangles())
}

test "a file with any one gap damaged is refused at that line, or loses nothing" {
  damage = each(stray_breaks + ["", " ", ",", ";", "\u{a0}"])
  for at, byte in exported.bytes {
    if byte.is_space() {
      expect_refused_or_same(exported, at, damage, exported[at + 1..])
    }
  }
}

test "nothing is lost behind a stray break or zeros, even in a name or a comment" {
  whole = "{exported}\n{each("# a", "o a", "g a", "usemtl a", "mtllib a")}\nf 2 3 4"
  stray = each(stray_breaks)
  for at, byte in whole.bytes {
    if byte == '\n' { expect_refused_or_same(whole, at, stray, whole[at + 1..]) }
    expect_refused_or_same(whole, at, "\u{0}".repeat(whole.size - at), "")
  }
}

test "a sloppy texture or normal is no reason to refuse a face" {
  expect summary("vt 0\nvt 0 0 0\nvn nan -1.#IND nan\ns\nf 1/ 2// 3/-1/ 4/0/9") == "building=2"
}

test "a face can only use vertices that exist" {
  word = each("0", "5", "-5", "x", "/1", "-9223372036854775808")
  expect summary("f 1 2 {word}") == "5: \"{word}\" isn't the number of a vertex above this line"
}
