// Reads a building from a Wavefront OBJ file.
part proofs/drafts

import ./conversion { Conversion, Measured }
import ./exact { Triple }
import ./face { Face }
import ./geometry { Triangle, Vector }
import ./grid { Grid }
import ./number { Number }
import ./source { Mistake, Position, Statement }

pub data Solid { name: Text, faces: List<Face> } where faces.size > 0

pub spec fn Solid.surface(self) -> [Triangle] { @faces.flat_map(face => face.surface()) }

pub fn Solid.triangles(self) -> List<Triangle> {
  claim result == @surface()

  @faces.flat_map(each_face => each_face.triangles())
}

pub data Building { grid: Grid, solids: List<Solid> } where solids.size > 0

// Which of the file's axes points up.
pub type Up = y | z

// How the file's axes and unit differ from the lot's.
pub data Drawing { up: Up = :z, conversion: Conversion = Conversion {} }

// The corner is exactly the vertex that's written, in the lot's unit and on the lot's axes.
pub spec fn Drawing.puts_at(self, vertex: Position, corner: Vector, grid: Grid) -> Bool {
  opaque
  Triple { x, y, z } = corner.value()
  as_drawn = match @up {
    :y => Triple { x, y: z, z: -y }
    :z => Triple { x, y, z }
  }

  @conversion.puts_at(vertex, as_drawn, grid)
}

// `corners` are indexes of vertices.
type WrittenFace { solid: Text, corners: List<Size>, written_on: Int }

// An `o` line.
type Object { name: Text, written_on: Int }

type Draft { vertices: List<Position>, faces: List<WrittenFace>, objects: List<Object> }

const unnamed = "building"

// The grid is fine enough for every vertex, and has at least `min_places` places.
pub fn parse(file: Str, min_places: Size, drawing: Drawing = Drawing {}) -> Building {
  claim if succeeds { result.grid.places >= min_places }
  claim if succeeds {
    source.statements(file) returns written and result.is_written_as(written, drawing)
  }

  // No vertex goes unchecked, as some would in a file that's joined to another or cut short.
  claim if succeeds {
    source.statements(file) returns written and uses_every_vertex(written)
  }

  statements = source.statements(file)
  draft = read_draft(statements)
  building = draft.finish(min_places, drawing)
  proof draft.gives_what_is_written(statements, building, drawing)
  proof draft.uses_what_is_written(statements)
  building
}

// Each face that's written is in the solid that it's written for, and no solid has any other.
pub spec fn Building.is_written_as(self, statements: [Statement], drawing: Drawing) -> Bool {
  @has_distinct_names()
    and (every at, statement in statements {
      if statement.is_a("f") {
        any solid in @solids {
          any face in solid.faces { is_face_at(solid.name, face, statements, at, @grid, drawing) }
        }
      }
    })
    and every solid in @solids {
      every face in solid.faces {
        any at in 0..statements.size {
          is_face_at(solid.name, face, statements, at, @grid, drawing)
        }
      }
    }
}

pub spec fn Building.has_distinct_names(self) -> Bool {
  every i in 0..@solids.size {
    every j in 0..i { @solids[i].name != @solids[j].name }
  }
}

// The statement `at` is a face of this solid, and its words name the vertices at this face's
// corners.
pub spec fn is_face_at(
  solid: Text,
  face: Face,
  statements: [Statement],
  at: Int,
  grid: Grid,
  drawing: Drawing,
) -> Bool {
  opaque
  if not (0 <= at < statements.size) { return false }
  statement = statements[at]
  vertices = vertices_in(statements[..at])
  statement.is_a("f")
    and solid == solid_after(statements[..at], solid_keyword(statements))
    and face.written_on == statement.line
    and face.written.size == statement.words.size - 1
    and every i, corner in face.written {
      index = named_vertex(statement.words[i + 1], vertices.size)
      0 <= index < vertices.size and is_vertex(vertices[index], corner, grid, drawing)
    }
}

pub spec fn uses_every_vertex(statements: [Statement]) -> Bool {
  every index in 0..vertices_in(statements).size {
    any at in 0..statements.size { uses_vertex(statements, at, index) }
  }
}

// The statement `at` is a face, and one of its words names the vertex.
spec fn uses_vertex(statements: [Statement], at: Int, index: Int) -> Bool {
  opaque
  0 <= at < statements.size and statements[at].is_a("f") and any word in statements[at].words[1..] {
    named_vertex(word, vertices_in(statements[..at]).size) == index
  }
}

spec fn vertices_in(statements: [Statement]) -> [Statement] {
  statements.filter(statement => statement.is_a("v"))
}

// Vertices count from 1, or back from the latest, which is -1.
spec fn named_vertex(word: Str, count: Int) -> Int {
  opaque
  number = parsed_int(word.cut('/').0) else return -1
  if number > 0 { number - 1 } else { count + number }
}

spec fn is_vertex(statement: Statement, corner: Vector, grid: Grid, drawing: Drawing) -> Bool {
  opaque
  [_, x_text, y_text, z_text, ..] = statement.words else return false
  (some(x), some(y), some(z)) =
    (Number.parse(x_text), Number.parse(y_text), Number.parse(z_text)) else return false
  drawing.puts_at(Position { x, y, z, written_on: statement.line }, corner, grid)
}

// Objects are the solids, or groups are if there are none.
spec fn solid_keyword(statements: [Statement]) -> Str {
  if statements.any(statement => statement.is_a("o")) { "o" } else { "g" }
}

spec fn solid_after(earlier: [Statement], keyword: Str) -> [u8] {
  last = earlier.last() else return unnamed
  if not last.is_a(keyword) { return solid_after(earlier[..earlier.size - 1], keyword) }
  written_name(last)
}

spec fn written_name(statement: Statement) -> [u8] {
  opaque
  line = statement.text.trim()
  name = line[min(1, line.size)..].trim()
  if name.size == 0 { unnamed.bytes } else { name }
}

// It names a material, or else has too few words to hold a face or a vertex as well.
spec fn is_about_looks(statement: Statement) -> Bool {
  statement.is_a("mtllib")
    or statement.is_a("usemtl")
    or (statement.words.size <= 4 and ["vt", "vn", "s"].any(keyword => statement.is_a(keyword)))
}

fn read_draft(statements: [Statement]) -> Draft {
  claim if succeeds { result.has_read(statements, statements.size) }

  // Nothing that could hold other geometry is skipped.
  claim if succeeds {
    every statement in statements {
      statement.is_a("v")
        or statement.is_a("f")
        or statement.is_a("o")
        or statement.is_a("g")
        or is_about_looks(statement)
    }
  }

  keyword = if statements.any(statement => statement.is_a("o")) { "o" } else { "g" }
  var draft = Draft { vertices: [], faces: [], objects: [] }
  var solid: Text = unnamed
  for at, statement in statements {
    // A face belongs to the solid that was named last.
    invariant solid == solid_after(statements[..at], keyword)
    invariant draft.has_read(statements, at)

    if statement.words[statement.words.size - 1].ends_with("\\") {
      fail statement.mistake("a line can't be continued with \\")
    }

    if statement.is_a(keyword) { solid = name_in(statement) }
    match statement.words[0] {
      "v" => draft.vertices.push(parse_vertex(statement))
      "f" => {
        corners = parse_corners(statement, draft.vertices.size)
        draft.faces.push(WrittenFace { solid, corners, written_on: statement.line })
        prove draft.faces[draft.faces.size - 1].is_at(statements, at)
      }
      "o" => draft.objects.push(Object { name: name_in(statement), written_on: statement.line })
      // Groups were handled above, and the rest only say how a face looks.
      "g" | "mtllib" | "usemtl" => {}
      "vt" | "vn" | "s" => if statement.words.size > 4 {
        fail statement.mistake("\"{statement.words[0]}\" has too many values")
      }
      // Skipping anything else, such as a curved surface, could leave out a part that fails.
      other =>
        fail statement.mistake("can't check \"{other}\", since only flat faces are supported")
    }
  }

  draft
}

// A vertex may end with a weight, which only curves use, or with a color.
fn parse_vertex(statement: Statement) -> Position {
  claim if succeeds { spells(statement, result) }

  words = statement.words
  if words.size is not 4 | 5 | 7 { fail statement.mistake("expected `v X Y Z`") }
  for extra in words[4..] { _ = statement.number(extra) }
  statement.position(words[1], words[2], words[3])
}

fn parse_corners(statement: Statement, vertex_count: Size) -> List<Size> {
  claim if succeeds { names_corners(statement, result, vertex_count) }

  if statement.words.size < 4 {
    fail statement.mistake("a face needs at least three corners")
  }

  var corners = List<Size>()
  for word in statement.words[1..] {
    corners.push(
      vertex_index(word, vertex_count)
        else fail statement.mistake("\"{word}\" isn't the number of a vertex above this line")
    )
  }

  corners
}

// The numbers of a texture and a normal may follow, as in 3/1/2 or 3//2. Anything else there could
// be another corner.
fn vertex_index(word: Str, vertex_count: Size) -> Size? {
  claim if result is some(index) {
    index < vertex_count and index == named_vertex(word, vertex_count)
  }

  if word.count("/") > 2 { return none }
  if not word.split('/').all(part => part.is_empty() or part.to_int() is not none) { return none }

  number = try word.cut('/').0.to_int()
  if number == 0 or number < -vertex_count or number > vertex_count { return none }
  if number > 0 { number - 1 } else { vertex_count + number }
}

// The name is the rest of the line, even past a #, so that "wing #1" and "wing #2" stay apart.
fn name_in(statement: Statement) -> Text {
  claim result == written_name(statement)

  name = statement.text.trim()[1..].trim()
  if name.is_empty() { unnamed } else { name }
}

fn upright(vertex: Vector, up: Up) -> Vector {
  match up {
    :y => Vector { x: vertex.x, y: vertex.z.neg(), z: vertex.y }
    :z => vertex
  }
}

fn Draft.finish(self, min_places: Size, drawing: Drawing) -> Building {
  claim if succeeds { result.grid.places >= min_places and @gives(result, drawing) }
  claim if succeeds { @uses_all_vertices() }

  measured = drawing.conversion.measure(@vertices, min_places)

  // Each of these four can refuse the file, so their order decides which mistake is reported. A
  // malformed face comes first, as a malformed line did. An unused vertex is next, since its
  // message says that the file may be cut short, which would explain either of the last two.
  by_solid = @faces_by_solid(measured, drawing)
  @check_vertices_are_used()
  @check_objects_have_faces(by_solid)
  if by_solid.is_empty() {
    fail Mistake { line: none, message: "the building has no faces" }
  }

  var solids = List<Solid>()
  for name, faces in take by_solid { solids.push(Solid { name, faces }) }
  Building { grid: measured.grid, solids }
}

// `measured` has the draft's vertices, in the lot's unit.
fn Draft.faces_by_solid(self, measured: Measured, drawing: Drawing) -> Map<Text, List<Face>> {
  proved require @is_measured_as(measured, drawing.conversion)
  claim if succeeds { @sorts_into(result, @faces.size, measured.grid, drawing) }

  one = measured.grid.one()
  var by_solid = Map<Text, List<Face>>()
  for at, written in @faces {
    invariant @sorts_into(by_solid, at, measured.grid, drawing)

    corners = written.corners.map(corner => upright(measured.vertices[corner], drawing.up))
    cut = Face(corners, one, written.written_on) catch flaw {
      fail Mistake { line: written.written_on, message: flaw.message }
    }

    prove written.gives(cut, @vertices, measured.grid, drawing)
    by_solid.get_or_insert(written.solid, []).push(cut)
  }

  by_solid
}

fn Draft.check_vertices_are_used(self) {
  claim succeeds == @uses_all_vertices()

  var is_used = List.filled(@vertices.size, false)
  for at, written in @faces {
    invariant is_used.size == @vertices.size
    invariant every index, used in is_used {
      used == any done in @faces[..at] { done.corners.has(index) }
    }

    for corner in written.corners { is_used[corner] = true }
  }

  if is_used.find(false) is some(unused) {
    fail Mistake {
      line: @vertices[unused].written_on,
      message: "no face uses this vertex, so the file may have been joined to another or cut short",
    }
  }
}

// Exporters write empty groups, but an empty object is a solid that would go unchecked.
fn Draft.check_objects_have_faces(self, by_solid: Map<Text, List<Face>>) {
  if @objects.first_where(object => not by_solid.has(object.name)) is some(empty) {
    fail Mistake { line: empty.written_on, message: "\"{empty.name}\" has no faces" }
  }
}
