// How a Draft stands between a file's statements and its Building.
part of building

spec fn spells(statement: Statement, vertex: Position) -> Bool {
  opaque
  words = statement.words
  words.size >= 4
    and vertex.is_spelled(words[1], words[2], words[3])
    and vertex.written_on == statement.line
}

spec fn names_corners(statement: Statement, corners: [Size], count: Int) -> Bool {
  corners.size == statement.words.size - 1 and every i, corner in corners {
    corner < count and corner == named_vertex(statement.words[i + 1], count)
  }
}

spec fn WrittenFace.is_at(self, statements: [Statement], at: Int) -> Bool {
  opaque
  0 <= at < statements.size
    and statements[at].is_a("f")
    and @solid == solid_after(statements[..at], solid_keyword(statements))
    and @written_on == statements[at].line
    and names_corners(statements[at], @corners, vertices_in(statements[..at]).size)
}

// It has the vertices and the faces of the first `count` statements.
spec fn Draft.has_read(self, statements: [Statement], count: Int) -> Bool {
  if not (0 <= count <= statements.size) { return false }
  written = vertices_in(statements[..count])
  @vertices.size == written.size
    and (every i, vertex in @vertices { spells(written[i], vertex) })
    and (every at in 0..count {
      if statements[at].is_a("f") {
        any face in @faces { face.is_at(statements, at) }
      }
    })
    and every face in @faces {
      any at in 0..statements.size { face.is_at(statements, at) }
    }
}

spec fn WrittenFace.gives(
  self,
  face: Face,
  vertices: [Position],
  grid: Grid,
  drawing: Drawing,
) -> Bool {
  opaque
  face.written_on == @written_on
    and face.written.size == @corners.size
    and every i, index in @corners {
      index < vertices.size and drawing.puts_at(vertices[index], face.written[i], grid)
    }
}

spec fn Draft.is_measured_as(self, measured: Measured, conversion: Conversion) -> Bool {
  measured.vertices.size == @vertices.size and every i, vertex in measured.vertices {
    conversion.puts_at(@vertices[i], vertex.value(), measured.grid)
  }
}

// Each of the first `count` faces is under its solid's name, and no face that isn't written is.
spec fn Draft.sorts_into(
  self,
  by_solid: Map<Text, List<Face>>,
  count: Int,
  grid: Grid,
  drawing: Drawing,
) -> Bool {
  0 <= count <= @faces.size
    and (every written in @faces[..count] {
      by_solid.get(written.solid) is some(faces)
        and any face in faces { written.gives(face, @vertices, grid, drawing) }
    })
    and every name, faces in by_solid {
      every face in faces {
        any written in @faces {
          written.solid == name and written.gives(face, @vertices, grid, drawing)
        }
      }
    }
}

spec fn Draft.gives(self, building: Building, drawing: Drawing) -> Bool {
  building.has_distinct_names()
    and (every written in @faces {
      any solid in building.solids {
        solid.name == written.solid
          and any face in solid.faces { written.gives(face, @vertices, building.grid, drawing) }
      }
    })
    and every solid in building.solids {
      every face in solid.faces {
        any written in @faces {
          written.solid == solid.name and written.gives(face, @vertices, building.grid, drawing)
        }
      }
    }
}

spec fn Draft.uses_all_vertices(self) -> Bool {
  every index in 0..@vertices.size {
    any written in @faces { written.corners.has(index) }
  }
}

proof fn placed_is_vertex(
  statement: Statement,
  vertex: Position,
  corner: Vector,
  grid: Grid,
  drawing: Drawing,
) {
  require spells(statement, vertex), drawing.puts_at(vertex, corner, grid)

  claim is_vertex(statement, corner, grid, drawing)
}

proof fn Draft.face_is_written(
  self,
  statements: [Statement],
  at: Int,
  written: WrittenFace,
  face: Face,
  grid: Grid,
  drawing: Drawing,
) {
  require @has_read(statements, statements.size)

  claim if written.is_at(statements, at) and written.gives(face, @vertices, grid, drawing) {
    is_face_at(written.solid, face, statements, at, grid, drawing)
  }

  if not (written.is_at(statements, at) and written.gives(face, @vertices, grid, drawing)) {
    return
  }

  earlier = vertices_in(statements[..at])
  prove every i, corner in face.written {
    index = named_vertex(statements[at].words[i + 1], earlier.size)
    0 <= index < earlier.size and is_vertex(earlier[index], corner, grid, drawing)
  } by {
    k = written.corners[i]
    placed_is_vertex(earlier[k], @vertices[k], corner, grid, drawing)
  }
}

proof fn Draft.gives_what_is_written(
  self,
  statements: [Statement],
  building: Building,
  drawing: Drawing,
) {
  require @has_read(statements, statements.size), @gives(building, drawing)

  claim building.is_written_as(statements, drawing)

  prove every written in @faces {
    every face: Face {
      every at in 0..statements.size {
        if written.is_at(statements, at)
            and written.gives(face, @vertices, building.grid, drawing) {
          is_face_at(written.solid, face, statements, at, building.grid, drawing)
        }
      }
    }
  } by {
    @face_is_written(statements, at, written, face, building.grid, drawing)
  }
}

proof fn Draft.uses_what_is_written(self, statements: [Statement]) {
  require @has_read(statements, statements.size), @uses_all_vertices()

  claim uses_every_vertex(statements)

  prove every written in @faces {
    every at in 0..statements.size {
      every index in written.corners {
        if written.is_at(statements, at) { uses_vertex(statements, at, index) }
      }
    }
  }
}
