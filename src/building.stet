// Reads a building from a Wavefront OBJ file.
import ./face { Face }
import ./geometry { Triangle, Vector }
import ./number { power_of_ten }
import ./source { Mistake, Position, Statement }

pub data Solid { name: Text, faces: List<Face> } where faces.size > 0

pub fn Solid.triangles(self) -> List<Triangle> {
  @faces.flat_map(each_face => each_face.triangles())
}

// Its unit is 10^-`places`.
pub data Building { places: Size, solids: List<Solid> } where solids.size > 0

// Which of the file's axes points up.
pub type Up = y | z

// `corners` are indexes of vertices.
type WrittenFace { corners: List<Size>, written_on: Int }

// The faces that follow one `o` or `g` line.
type Part { name: Text, written_on: Int?, faces: List<Size> = [] }

// Each face is listed both in an object and in a group, since exporters use either for a solid.
type Draft {
  vertices: List<Position>,
  faces: List<WrittenFace>,
  objects: List<Part>,
  groups: List<Part>,
}

const unnamed = "building"

// The unit is fine enough for every vertex, and has at least `min_places` places.
pub fn parse(file: Str, min_places: Size, up: Up = :z) -> Building {
  start = Part { name: unnamed, written_on: none }
  var draft = Draft { vertices: [], faces: [], objects: [start], groups: [start] }
  for statement in source.statements(file) { draft.add(statement) }
  draft.finish(min_places, up)
}

fn Draft.add(edit self, statement: Statement) {
  if statement.words[statement.words.size - 1].ends_with("\\") {
    fail statement.mistake("a line can't be continued with \\")
  }

  match statement.words[0] {
    "v" => @vertices.push(parse_vertex(statement))
    "f" => {
      @objects[@objects.size - 1].faces.push(@faces.size)
      @groups[@groups.size - 1].faces.push(@faces.size)
      @faces.push(parse_face(statement, @vertices.size))
    }
    "o" => @objects.push(parse_part(statement))
    "g" => @groups.push(parse_part(statement))
    // These only say how a face looks.
    "vt" | "vn" | "s" | "mtllib" | "usemtl" => {}
    // Skipping anything else, such as a curved surface, could leave out a part that fails.
    other => fail statement.mistake("can't check \"{other}\", since only flat faces are supported")
  }
}

// A vertex may end with a weight, which only curves use, or with a color.
fn parse_vertex(statement: Statement) -> Position {
  words = statement.words
  if words.size is not 4 | 5 | 7 { fail statement.mistake("expected `v X Y Z`") }
  for extra in words[4..] { _ = statement.number(extra) }
  statement.position(words[1], words[2], words[3])
}

fn parse_face(statement: Statement, vertex_count: Size) -> WrittenFace {
  if statement.words.size < 4 {
    fail statement.mistake("a face needs at least three corners")
  }

  var corners = List<Size>()
  for word in statement.words[1..] {
    corners.push(
      vertex_index(word, vertex_count)
        else fail statement.mistake("\"{word}\" isn't the number of a vertex above this line")
    )
  }

  WrittenFace { corners, written_on: statement.line }
}

// Vertices count from 1, or back from the latest, which is -1. A texture or a normal may follow a
// /.
fn vertex_index(word: Str, vertex_count: Size) -> Size? {
  number = try word.cut('/').0.to_int()
  if number == 0 or number < -vertex_count or number > vertex_count { return none }
  if number > 0 { number - 1 } else { vertex_count + number }
}

// The name is the rest of the line, even past a #, so that "wing #1" and "wing #2" stay apart.
fn parse_part(statement: Statement) -> Part {
  name = statement.text.trim()[1..].trim()
  Part { name: if name.is_empty() { unnamed } else { name }, written_on: statement.line }
}

// Returns each solid's faces. Parts with the same name are one solid.
fn Draft.faces_by_solid(self) -> Map<Text, List<Size>> {
  var solids = Map<Text, List<Size>>()
  for part in if @objects.size > 1 { @objects[..] } else { @groups[..] } {
    if not part.faces.is_empty() { solids.get_or_insert(part.name, []).extend(part.faces) }
  }

  // Exporters write empty groups, but an empty object is a solid that would go unchecked.
  if @objects[1..].first_where(object => not solids.has(object.name)) is some(empty) {
    fail Mistake { line: empty.written_on, message: "\"{empty.name}\" has no faces" }
  }

  if solids.is_empty() {
    fail Mistake { line: none, message: "the building has no faces" }
  }

  solids
}

fn upright(vertex: Vector, up: Up) -> Vector {
  match up {
    :y => Vector { x: vertex.x, y: vertex.z.neg(), z: vertex.y }
    :z => vertex
  }
}

fn Draft.finish(self, min_places: Size, up: Up) -> Building {
  var places = min_places
  for vertex in @vertices { places = max(places, vertex.places()) }
  vertices = @vertices.map(vertex => upright(vertex.units(places), up))
  one = power_of_ten(places)

  var solids = List<Solid>()
  for name, indexes in @faces_by_solid() {
    var faces = List<Face>()
    for index in indexes {
      written = @faces[index]
      corners = written.corners.map(corner => vertices[corner])
      cut = Face(corners, one, written.written_on) catch flaw {
        fail Mistake { line: written.written_on, message: flaw.message }
      }

      faces.push(cut)
    }

    solids.push(Solid { name, faces })
  }

  Building { places, solids }
}
