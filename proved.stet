// The promises that take several calls to state. Users of the package can't import this file.

import ./penstroke { Options, Sample, Stroke, View, decode, encode }
import ./src/promises { ink_of, is_ink_of }

// What's encoded decodes, to one stroke for each list of samples, which follows those samples.
pub proof fn round_trip(drawing: [List<Sample>], options: Options) {
  claim if encode(drawing, options) returns bytes {
    strokes = decode(bytes)
    strokes.size == drawing.size
      and every i, samples in drawing { is_ink_of(ink_of(strokes[i]), samples, options.tolerances) }
  }
}

// Any stroke can be replayed on any view. The claims aren't on `replay` itself, since they would
// then be asked of every app's closure too. They only cover the arguments that are passed here, so
// this has to take each one that `replay` does.
pub fn replayed(stroke: Stroke, view: View, until: F64, ink_reach: F64) -> List<Sample> {
  claim never panics
  claim terminates
  claim if stroke.is_erased { result.is_empty() }

  var points = List<Sample>()
  view.replay(stroke, point => points.push(point), until, ink_reach)
  points
}
