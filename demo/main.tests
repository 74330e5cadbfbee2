import system { FakeLog, FakeStdout }

test "the demo prints a picture" {
  var stdout = FakeStdout.new()
  code = with Console = edit stdout, Log = FakeLog.new() { main() }
  expect code == 0
  expect stdout.out.starts_with("<svg ") and stdout.out.contains("<path ")
}

test "handwriting sheds most of its samples, at any sampling rate" {
  var rng = random.new(each(0..5))
  drawing = sketch.diagram(edit rng, samples_per_second: each(120.0, 240.0, 1000.0))
  bytes = penstroke.encode(drawing)
  expect drawing.sum(samples => samples.size) > 800
  expect penstroke.decode(bytes).sum(stroke => stroke.curves().size)
    < drawing.sum(samples => samples.size) / 15
  expect bytes.size < 1100
}
