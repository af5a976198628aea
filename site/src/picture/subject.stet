// What there is to see of a piece: its rounds, its colors, and how far the work has got.
import ../rules/bench { Bench }
import ../rules/colorway { Colorway }
import ../rules/pattern { Pattern }
import ../rules/piece { Piece }
import ./marks { Progress }

const sample_stitches = 20_000

// `edges` has the stitches in each round, including one that's only begun or is about to be.
pub data Subject { pattern: Pattern, colorway: Colorway, edges: List<Int>, progress: Progress }

pub fn on_bench(bench: Bench, colorway: Colorway) -> Subject {
  (quote, share) = match bench.stage {
    :working(underway) =>
      (underway.quote, F64(underway.stitches_done()) / F64(underway.quote.round.stitches))
    else => (bench.next_quote(), 0.0)
  }

  var subject = finished(bench.piece, colorway)
  match quote.kind {
    :ruffle => {
      subject.edges.push(quote.round.stitches)
      subject.progress = Progress { row: share }
    }
    :edging => subject.progress = Progress { edging: share }
  }

  subject
}

pub fn finished(piece: Piece, colorway: Colorway) -> Subject {
  edges = piece.rounds.map(round => round.stitches)
  Subject { pattern: piece.pattern, colorway, edges, progress: Progress { edging: 1.0 } }
}

// What a pattern grows into, at about the size of a first piece.
pub fn sample(pattern: Pattern, colorway: Colorway) -> Subject {
  var piece = Piece(pattern)
  while piece.total_stitches < sample_stitches { piece.grow() }
  finished(piece, colorway)
}
