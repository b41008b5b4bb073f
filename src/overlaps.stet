// Finds the lines that share a cell with one from another table's key, other than by crossing
// straight over it.
//
// A line that turns or branches in a cell has a piece along both its row and its column. So two
// lines overlap just if they have pieces that meet along one row or one column. Comparing pieces
// takes no longer when boxes are far apart.
import ./connectors { Connector }
import ./drawing { Entity, LineId }
import ./layout { Point }

type Track = row(Int) | column(Int)

// The cells of a track from `first` to `last`, which one of a parent's lines runs along.
data Piece { first: Int, last: Int, parent: Size, line: LineId }

pub fn find(entities: [Entity], connectors: [List<Connector>]) -> Set<LineId> {
  var tracks = Map<Track, List<Piece>>()
  for child, entity in entities {
    for position, line in entity.lines {
      for stroke in connectors[child][position].strokes() {
        for at in 1..stroke.size {
          (track, from, to) = span(stroke[at - 1], stroke[at])
          piece = Piece {
            first: min(from, to),
            last: max(from, to),
            parent: line.parent,
            line: LineId { child, position },
          }

          tracks.get_or_insert(track, []).push(piece)
        }
      }
    }
  }

  var found = Set<LineId>()
  for _, pieces in tracks { add_meetings(edit found, pieces) }
  found
}

fn span(from: Point, to: Point) -> (Track, Int, Int) {
  if from.y == to.y { (:row(from.y), from.x, to.x) } else { (:column(from.x), from.y, to.y) }
}

// Adds the lines of any two of a track's pieces that meet, and are from different parents.
fn add_meetings(edit found: Set<LineId>, pieces: [Piece]) {
  sorted = pieces.sorted_by(piece => piece.first)
  for at, piece in sorted {
    for later in sorted[at + 1..] {
      if later.first > piece.last { break }
      if later.parent != piece.parent { found.extend([piece.line, later.line]) }
    }
  }
}
