// The promises that take several calls to state. Users of the package can't import this file.

import ./penstroke { Sample, Stroke, View }

// Any stroke can be replayed on any view. The claims aren't on `replay` itself, since they would
// then be asked of every app's closure too.
pub fn replayed(stroke: Stroke, view: View, until: F64) -> List<Sample> {
  claim never panics
  claim terminates

  var points = List<Sample>()
  view.replay(stroke, point => points.push(point), until)
  points
}
