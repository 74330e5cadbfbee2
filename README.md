# penstroke
A Stet package that turns tablet handwriting into a few cubic curves while it's being written. It keeps corners, pressure and timing, emits compact bytes as the pen moves, and replays strokes at any zoom.

Add it to a project with `stet add PATH/TO/THIS/FOLDER ink/penstroke`.

```stet
import ink/penstroke { Decoder, Encoder, Sample, View }

fn main() {
  // On the tablet: each call appends whatever bytes are ready, and you can send them at once.
  var encoder = Encoder.new(), bytes = List<u8>()
  for i in 0..200 {
    x = F64(i)
    encoder.add(Sample { x, y: 50.0 + 30.0 * (x / 20.0).sin(), pressure: 0.6, time: 4.0 * x }, edit bytes)
  }

  encoder.lift(edit bytes)

  // At the other end: chunks can be cut anywhere, and `received` says where to resume.
  var decoder = Decoder.new()
  decoder.push(bytes[..40])
  decoder.push(bytes[decoder.received..])

  // Join the points with round-capped lines. Pass `until: time` as well to animate them.
  view = View { width: 800.0, height: 400.0, zoom: 4.0 }
  for stroke in decoder.strokes {
    view.replay(stroke, point => Console.print("{point.x} {point.y} {point.pressure}"))
  }
}
```

`encode(strokes)` and `decode(bytes)` do a whole drawing at once, and `stroke.curves()` gives the Bézier curves themselves. `decoder.strokes` includes a stroke that's still arriving, whose `is_finished` is false.

The demo syncs a sketch over a connection that keeps dropping, and draws what arrived. Its 1,660 samples become 39 curves in 622 bytes.

    stet build demo/main.stet -o tmp/demo && tmp/demo > tmp/sketch.svg

## Options
`Encoder.new` and `encode` take `Options`, such as `Options { tolerances: Tolerances { position: 0.1 } }`. Samples can be in any units. The defaults suit pixels, pressures from 0 to 1, and milliseconds.

| Option | Default | Meaning |
|-|-|-|
| `tolerances.position` | 0.5 | How far the ink may be from a sample. Keep it above the tablet's noise, or the noise is stored too. Zooming magnifies it. |
| `tolerances.pressure` | 0.03 | How far the ink's pressure there may be from the sample's. |
| `tolerances.time` | 16 | The same for time. |
| `corner_degrees` | 50 | A turn of more than this, within four tolerances of a point, is a corner. |
| `window` | 128 | The most samples held back, from 2 to 256. A smaller window emits sooner, and takes more bytes. |

A sample is refused if it's earlier than the last one in its stroke, isn't finite, or is too far from zero: 2^28 tolerances for a position, and 2^43 for a pressure or a time. It's also refused once its stroke is some 2^55 tolerances long, which takes millions of jumps across that whole range. You can then lift the pen and go on.

The format is described in src/format.stet. It has no checksum and no end marker, so a flipped bit can give a wrong drawing, and bytes that stop between two strokes are a valid, shorter one.

## Size and speed
bench/main.stet runs a million samples of each kind. These are for one sample, on one core of a shared x86-64 machine. The handwriting is simulated, and a real tablet's may differ.

| Input | Bytes | Encode | Decode |
|-|-:|-:|-:|
| Handwriting at 240 Hz | 0.36 | 120 ns | 7 ns |
| Handwriting at 1,000 Hz | 0.12 | 80 ns | 2 ns |
| A pen that trembles by more than the tolerance | 0.94 | 1,600 ns | 35 ns |
| Random points | 5.0 | 230 ns | 75 ns |

## What's proved
Positions, pressures and times are stored in *steps* of half their tolerance, and the proofs measure in those. src/ink.stet says exactly what "within the tolerance" means. src/promises.stet and proved.stet join the encoder to the decoder.

**What you draw comes back.** These hold for any calls of `add` and `lift`, however their bytes are cut into chunks:
- No prefix of the bytes is refused. Once they have all arrived, there's one stroke for each that was drawn, in order.
- Each sample has a place on its finished stroke where the position, the pressure and the time are all within their tolerances. Those places never turn back, and run from the stroke's start to its end. Where a pressure or a time changes without the pen moving, that one place has every value on the way.
- A light touch is never erased. If a sample's pressure is above zero, so is the control point of pressure before it, or the one after.
- A stroke of one sample is a dot. So is any that stays within 63/64 of the tolerance of its rounded start, however long it lasts and however it shakes.
- Each corner that the detector reports, rounded to the grid, is a curve's endpoint.
- `add` and `lift` only append to your bytes. Between calls, fewer samples than `window` are held back, and the bytes so far have curves for all the others. They have the pressures and times of all but `window` more.
- `decode` accepts whatever `encode` returns, and gives the same strokes in the same order, within the same tolerances.

**Valid input is accepted.**
- `add` refuses a sample only if it's out of range, is earlier than the last, or follows at least 2^22 others in its stroke. A sample that's refused changes nothing.
- `encode` accepts any strokes that each have from 1 to 2^22 samples, in range and in order of time.

**Nothing crashes or hangs,** short of running out of memory.
- Encoding, decoding any bytes, and calling `curves` or `replay` on whatever they decode to, all end without a panic. The one exception is pushing more than 2^56 bytes into a decoder. For `replay`, it's proved with a closure that collects the points.
- Pushing more bytes, even damaged ones, never removes or alters a finished stroke, and never moves the curves of an unfinished one. After a failure, every push fails in the same way and changes nothing.

### Where the proofs stop
- They start once a sample has been divided into steps, and found to be in range. That division, and the range's limits, are only tested.
- They end at the decoded curves and knots. `curves` is proved to return those curves multiplied by the step, but the rounding of that product isn't counted, and the points that `replay` gives are only tested.
- Which samples are corners is only tested.
- They say nothing of the ink between two samples. Where the pen rests, they don't say in what order its pressures come, or which goes with which time.
- They show that a call ends, and not how soon.

## What's checked as it runs
The fitter measures each rounded curve that it tries, and takes it only if it passes its samples within the tolerance and doesn't swing wide between them. If none does, it takes a straight line to the next sample, so the proof of the tolerance doesn't depend on a search that succeeds.

## What's only tested
- In your own units, a replay passes every sample within the tolerances, even at the limits of each range. Pressure and time are checked one at a time, since in a rest they may not be right together.
- A replay has no pressure or time that's beyond the tolerance of those that the pen went through.
- `decode` and `finish` refuse bytes that stop in the middle of a stroke.
- The ink stays near the line between each two samples: within two tolerances, or one plus a quarter of their distance if that's more.
- Decoded curves share a direction where they meet away from a corner, whenever the fitter finds such a curve.
- The corner detector agrees with a plain version.
- A replay is within a tenth of a pixel of the curves, at zooms from 10^-6 to 10^11 near zero, and at 10^6 near the edge of the range. It stops at the time that it's given. Its numbers are finite, even for damaged bytes.
- Whatever the zoom and the tolerance, a curve's shape takes fewer than 2,000 points on an ordinary screen, and 20,000 on a `View` of any size.
- Handwriting sheds most of its samples, and bytes from the first release still mean the same.
