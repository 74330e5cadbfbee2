# penstroke
A Stet package that turns tablet handwriting into a few cubic curves while it's being written. It keeps corners, pressure and timing, emits compact bytes as the pen moves, and replays strokes at any zoom.

Add it to a project with `stet add PATH/TO/THIS/FOLDER ink/penstroke`.

```stet
import ink/penstroke { Decoder, Encoder, Sample, View }

fn main() {
  // On the tablet: each call appends whatever bytes are ready, and you can send them at once.
  var encoder = Encoder.new(), bytes = List<u8>()
  for i in 0..200 {
    x = F64(i)
    encoder.add(Sample { x, y: 50.0 + 30.0 * (x / 20.0).sin(), pressure: 0.6, time: 4.0 * x }, edit bytes)
  }

  encoder.lift(edit bytes)

  // At the other end: chunks can be cut anywhere, and `received` says where to resume.
  var decoder = Decoder.new()
  decoder.push(bytes[..40])
  decoder.push(bytes[decoder.received..])

  // Join the points with round-capped lines. Pass `until: time` as well to animate them.
  view = View { width: 800.0, height: 400.0, zoom: 4.0 }
  for stroke in decoder.strokes {
    view.replay(stroke, point => Console.print("{point.x} {point.y} {point.pressure}"))
  }
}
```

`encode(strokes)` and `decode(bytes)` do a whole drawing at once, and `stroke.curves()` gives the Bézier curves themselves. `decoder.strokes` includes a stroke that's still arriving, whose `is_finished` is false.

The demo syncs a sketch over a connection that keeps dropping, and draws what arrived. Its 1,660 samples become 39 curves in 622 bytes.

    stet build demo/main.stet -o tmp/demo && tmp/demo > tmp/sketch.svg

## Options
`Encoder.new` and `encode` take `Options`, such as `Options { tolerances: Tolerances { position: 0.1 } }`. Samples can be in any units. The defaults suit pixels, pressures from 0 to 1, and milliseconds.

| Option | Default | Meaning |
|-|-|-|
| `tolerances.position` | 0.5 | How far the ink may be from a sample. Keep it above the tablet's noise, or the noise is stored too. Zooming magnifies it. |
| `tolerances.pressure` | 0.03 | How far the ink's pressure there may be from the sample's. |
| `tolerances.time` | 16 | The same for time. |
| `corner_degrees` | 50 | A turn of more than this, within four tolerances of a point, is a corner. |
| `window` | 128 | The most samples held back, from 2 to 256. A smaller window emits sooner, and takes more bytes. |

A sample is refused if it's earlier than the last one in its stroke, isn't finite, or is too far from zero: 2^28 tolerances for a position, and 2^43 for a pressure or a time.

The format is described in src/format.stet. It has no checksum and no end marker, so a flipped bit can give a wrong drawing, and bytes that stop between two strokes are a valid, shorter one.

## Size and speed
bench/main.stet runs a million samples of each kind. These are for one sample, on one core of a shared x86-64 machine. The handwriting is simulated, and a real tablet's may differ.

| Input | Bytes | Encode | Decode |
|-|-:|-:|-:|
| Handwriting at 240 Hz | 0.36 | 120 ns | 7 ns |
| Handwriting at 1,000 Hz | 0.11 | 80 ns | 2 ns |
| A pen that trembles by more than the tolerance | 0.94 | 1,600 ns | 35 ns |
| Random points | 5.0 | 230 ns | 75 ns |

## What's proved
- `add` and `lift` only append to your bytes, and a sample that's refused changes nothing.
- Between calls, the encoder's window has fewer samples than `window`.
- No bytes can make `Decoder.push` panic or loop forever, short of running out of memory or pushing 2^56 of them.
- Pushing more bytes never removes, moves or alters a stroke that was finished.

## What's checked as it runs
Each curve is measured against its samples after it has been rounded, and is used only if it passes all of them, in order, within the tolerance.

## What's only tested
- Valid samples are accepted, and their bytes decode, however they're split. Any prefix gives the beginning of the drawing.
- Every sample is within the tolerances of its decoded stroke, in position, pressure and time.
- The ink stays near the line between each two samples: within two tolerances, or one plus a quarter of their distance if that's more.
- Strokes keep their number and order, and a tap is a dot.
- A detected corner, rounded to the grid, is a curve's endpoint. The detector agrees with a plain version.
- A replay is within a tenth of a pixel of the curves, at zooms from 10^-6 to 10^11.
- Encoding and replaying finish, and don't panic.
