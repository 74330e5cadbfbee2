# penstroke
This is a Stet package for apps that sync or save handwriting. It turns the samples from a tablet's pen into a few cubic curves while they're being written, and emits those as compact bytes. It keeps corners, pressure and timing, and replays the strokes at any zoom. A saved drawing can be reopened, and its strokes can be erased and restored.

It's proved that every stroke comes back in order, that its curves pass within a tolerance of every sample, and that no bytes can crash the decoder. Which turns count as corners, which strokes an eraser touches, and the points of a replay are only tested. [What's proved](#whats-proved) says just what the proofs cover and where they stop, and [What's only tested](#whats-only-tested) has the rest.

## Getting started
In an empty folder, make a program and add this package to it:

    stet new . tool empty
    stet add PATH/TO/THIS/FOLDER ink/penstroke

Replace src/main.stet with this example, which draws a wave and sends it:

```stet
import ink/penstroke { Decoder, Encoder, Sample, View }

fn main() {
  // On the tablet, each call appends whatever bytes are ready, and you can send them at once.
  var encoder = Encoder.new(), bytes = List<u8>()
  for i in 0..200 {
    x = F64(i)
    y = 50.0 + 30.0 * (x / 20.0).sin()
    encoder.add(Sample { x, y, pressure: 0.6, time: 4.0 * x }, edit bytes)
  }

  encoder.lift(edit bytes)

  // At the far end, the bytes can come in any chunks, and `received` says where to resume.
  var decoder = Decoder.new()
  decoder.push(bytes[..40])
  decoder.push(bytes[decoder.received..])

  // To draw a stroke, join the points of its replay with round-capped lines.
  view = View { width: 800.0, height: 400.0, zoom: 4.0 }
  for stroke in decoder.strokes {
    var points = List<Sample>()
    view.replay(stroke, point => points.push(point))
    Console.print("200 samples became {stroke.curves().size} curves in {bytes.size} bytes.")
    Console.print("The replay has {points.size} points, from ({points[0].x}, {points[0].y}).")
  }
}
```

Then run it with `stet run`. It prints:

```text
200 samples became 3 curves in 70 bytes.
The replay has 122 points, from (0, 200).
```

To see a picture, run the demo from this package's own folder. It syncs a sketch over a connection that keeps dropping, and draws what arrived. It reports that 1,660 samples became 40 curves in 665 bytes.

    stet build demo/main.stet -o tmp/demo && tmp/demo > tmp/sketch.svg

## Drawing and replaying
A *sample* is one reading of the pen, with its position, pressure and time. A *stroke* is all the samples from when the pen comes down until it's lifted. Its *ink* is the curves that stand for them, and a *tolerance* says how far the ink may be from a sample. A tap comes back as a dot.

Give an `Encoder` each sample with `add`, and call `lift` when the pen leaves the tablet. The encoder holds its latest samples back, in its *window*, so that it can fit long curves to them.

The *far end* is whoever receives the bytes, and pushes them into a `Decoder`. The connection may delay them and cut them into any chunks, but resending, ordering and checksums are its job. `decoder.strokes` includes a stroke that's still arriving, whose `is_finished` is false. If you have a whole drawing at once, `encode(strokes)` and `decode(bytes)` are simpler.

A *replay* gives a stroke as points on a `View`, which is a screen with a zoom. Each point has a pressure and a time, and you can pass `until: time` to animate the stroke. If you want the Bézier curves themselves, call `stroke.curves()`.

## Flushing
Since `add` holds samples back, a straight line may be just a dot at the far end until the pen is lifted. `encoder.flush(edit bytes)` appends all that's held back, with its pressures and times, and leaves the pen down. It's never refused, and does nothing if there's nothing new.

Flush whenever the far end, or your saved copy, has to catch up:
- **Flush on a timer** if someone is watching. Ten times a second leaves the bytes at most 100 ms behind the pen.
- **Flush when the pen pauses,** or before the connection goes, as in a tunnel.
- **Flush as the app goes to sleep,** and then save the bytes. If it never wakes, reopening the drawing finishes the stroke with none of its samples lost.

A flush cuts a curve short, so it adds about one curve, and costs bytes:

| Handwriting at 240 Hz | Bytes per sample |
|-|-:|
| Never flushed | 0.38 |
| Flushed ten times a second | 0.57 |
| Flushed after every sample | 4.37 |

Frequent flushes can also put angles in a slow line, as [Smooth lines](#smooth-lines) explains.

## Saving, reopening and erasing
To save a drawing, save its bytes. `Encoder.open` carries on from them later, and each encoder's time with the drawing is called a *sitting*. Erasing or restoring a stroke is an *edit*. Edits travel in the same growing bytes, so the far end just goes on decoding.

```stet
import vectors { vec2 }

import ink/penstroke { Damaged, Encoder, Sample, decode, encode, touched_strokes }

fn tap(x: F64) -> Sample { Sample { x, y: 20.0, pressure: 0.6, time: 0.0 } }

fn main() {
  // This is yesterday's sketch, whose last byte was never saved.
  var bytes = encode([[tap(10.0)], [tap(50.0)]])
  bytes.truncate(bytes.size - 1)

  // If the bytes are cut short, the refusal says how many will open. Damage can look the same,
  // so set the uncut file aside, and save the cut bytes as a new one.
  var encoder = Encoder.open(bytes, edit bytes) catch Damaged.truncated(size) {
    bytes.truncate(size)
    Encoder.open(bytes, edit bytes)
  }

  encoder.add(tap(90.0), edit bytes)
  encoder.lift(edit bytes)

  // An eraser of radius 3 passes over strokes 1 and 2. Then the last one is brought back.
  for number in touched_strokes(decode(bytes), vec2(40.0, 22.0), vec2(95.0, 22.0), 3.0) {
    encoder.erase(number, edit bytes)
  }

  encoder.restore(encoder.stroke_count() - 1, edit bytes)
  Console.print("{decode(bytes).map(stroke => stroke.is_erased)}")
}
```

It prints whether each stroke is erased:

```text
[false, true, false]
```

Strokes are numbered from 0 as they were begun, across all sittings. `open` finishes a stroke that was left with the pen down, as it stands. `erase` and `restore` fail with `:pen_is_down` or `:no_such_stroke`. An erased stroke keeps its place and its curves, and its replay has no points, so test `is_erased` if you draw from `curves()`.

`touched_strokes` finds the finished strokes that an eraser of some radius touches, as it moves straight from one point to another. An app should keep a `Decoder` of its own bytes for that, and not decode them at each move.

Take care with the saved bytes:
- **Give a saved file a checksum of its own.** The format has no checksum and no end marker. So a flipped bit can give a wrong drawing, and bytes that stop between two strokes are a valid, shorter one.
- **Keep the uncut copy when you reopen a file.** Damage can pass for a cut. One flipped bit can make `open` fail with `truncated`, and cutting the file there would throw away every stroke after it.
- **Send only bytes that are safely saved,** and save all that a call appended before you send any of it. Otherwise a crash can leave the far end with bytes that the reopened drawing doesn't have, and it would misread what follows. If that happens, or you cut off bytes that were sent, start it again with a new `Decoder`.
- **Erased ink stays in the bytes,** where anyone who has them can read it. An edit adds 8 to 12 bytes, in a drawing of up to a million strokes.

## Options
`Encoder.new` and `encode` take `Options`, such as `Options { tolerances: Tolerances { position: 0.1 } }`. So does `Encoder.open`, but a drawing that has any bytes keeps its own tolerances. Samples can be in any units. The defaults suit pixels, pressures from 0 to 1, and milliseconds.

| Option | Default | Meaning |
|-|-|-|
| `tolerances.position` | 0.5 | How far the ink may be from a sample. Keep it above the tablet's noise, or the noise is stored too. Zooming magnifies it. |
| `tolerances.pressure` | 0.03 | How far the ink's pressure there may be from the sample's. |
| `tolerances.time` | 16 | How far the ink's time there may be from the sample's. |
| `corner_degrees` | 50 | A turn of more than this, within four tolerances of a point, is a corner. |
| `window` | 128 | The most samples held back, from 2 to 256. A smaller window emits sooner, and takes more bytes. |

## Limits
### Corners
A turn of more than `corner_degrees`, within four tolerances of a point, is a corner. The point may be between two samples, and then a curve ends at a sample beside it. Samples can't always tell a corner from a tight bend, so the rule has limits. These are for the default options, and the distances scale with the position tolerance.

| Tremor, from the pen's path | Kept as a corner | Not a corner |
|-|-|-|
| None | 52 degrees or more | 48 or less |
| Up to 0.15 pixels | 70 or more | 30 or less |
| Up to 0.25 pixels | 90 or more | 15 or less |

- **The table holds up to 4 pixels a sample.** A faster pen's corner may be found only if one sample turns by enough alone.
- **A tight bend may count as a corner** if its radius is under 5 pixels, or under 3.5 times the distance between samples.
- **A curve ends within about a pixel of the tip,** plus half the distance between samples. With a flush nearby, add twice the tremor. For the shakiest hand, about one flushed corner in 100,000 is further out.
- **Each leg has to run on** for a little over 2 pixels past the sample that's beside the tip, unless a flush has already made the corner.
- **A plain corner is kept wherever a flush falls,** though the flush may change which sample it's at. If the pen has barely turned by then, the corner is where the flush's last curve ends.
- **A flush can make a corner of a gentler turn,** since it can't wait to see the rest. A turn that it cuts short is a corner at four fifths of `corner_degrees`, which is 40 degrees. If the samples are 2 to 4 pixels apart, half of `corner_degrees` or a little less is enough, which is about 25 degrees.

### Smooth lines
Away from a corner, two curves share a direction where they meet, whenever such a curve can be found.

A line that's flushed stays smooth if the pen moves at least 6 tolerances from one flush to the next, or to the lift. By default that's 3 pixels, or 30 pixels a second with ten flushes. **A slower pen can still get angled joints,** of up to about 35 degrees at 2 pixels a flush, and of any angle below that. So can one that trembles by more than a tenth of the tolerance. Flush such a pen less often.

### Wide ink
A replay follows the curves closely on the screen, and as far beyond it as the screen's longer side. Further out it takes short cuts, so that a deep zoom stays cheap. Ink that reaches further than that from its middle could then be misplaced, or vanish. If yours does, say how many pixels it reaches, as in `view.replay(stroke, visit, ink_reach: 2600.0)`. Within that distance of the screen, the replay is then as exact as on a view that's so much larger, and may take as many points. A number that isn't above zero changes nothing.

### Ranges
A sample is refused if it's earlier than the last one in its stroke, isn't finite, or is too far from zero: 2^28 tolerances for a position, and 2^43 for a pressure or a time. It's also refused once its stroke is some 2^55 tolerances long, which takes millions of jumps across that whole range. You can then lift the pen and go on.

The eraser takes any finite numbers. The one limit is on precision: with a radius of over 2^43 position tolerances, it may also find strokes that are beyond the radius by one part in 10^13 of it. It still misses none.

### Older decoders
Every decoder can read a drawing that was flushed or reopened. One from before there were edits refuses the first erasure as invalid, and everything after it. It keeps the strokes from before, and goes on showing the erased one.

### Releasing an app
An app that says `must not panic` can't be released with this package, since that check doesn't accept the package's proofs. It can say `must only panic explicitly` instead.

## Size and speed
bench/main.stet runs a million samples of each kind, and measures the cost of flushing too. These are for one sample, on one core of a shared x86-64 machine. The handwriting is simulated, and a real tablet's may differ.

| Input | Bytes | Encode | Decode |
|-|-:|-:|-:|
| Handwriting at 240 Hz | 0.38 | 120 ns | 7 ns |
| Handwriting at 1,000 Hz | 0.13 | 80 ns | 2 ns |
| A pen that trembles by more than the tolerance | 1.07 | 1,600 ns | 35 ns |
| Random points | 6.1 | 230 ns | 75 ns |

A move of the eraser takes 0.2 to 0.4 ms on a page of 5,000 handwritten strokes (test/eraser_speed.stet). The slowest single curve known takes about as long. It spans the whole range, and hugs an eraser whose radius is billions of tolerances.

## What's proved
Positions, pressures and times are stored in *steps* of half their tolerance, and the proofs measure in those. The bytes come in *packets*, each of which holds the header, a stroke's start, a piece of a stroke or an edit. Along a stroke, pressure and time are kept at a few *control points*, and vary evenly between them. src/ink.stet says exactly what "within the tolerance" means. src/promises.stet and proved.stet join the encoder to the decoder.

**What you draw comes back.** These hold for any calls of `add`, `flush` and `lift`, however their bytes are cut into chunks:
- No prefix of the bytes is refused. Once they have all arrived, there's one stroke for each that was drawn, in order.
- Each sample has a place on its finished stroke where the position, the pressure and the time are all within their tolerances. Those places never turn back, and run from the stroke's start to its end. Where a pressure or a time changes without the pen moving, that one place has every value on the way.
- A light touch is never erased. If a sample's pressure is above zero, so is the control point of pressure before it, or the one after.
- A stroke of one sample is a dot. So is any that stays within 63/64 of the tolerance of its rounded start, however long it lasts and however it shakes.
- Each corner that's detected, rounded to the nearest step, is a curve's endpoint, however you flush. Detecting them is only tested, and so is how near the tip a flush puts one.
- `add`, `flush` and `lift` only append to your bytes. Between calls, fewer samples than `window` are held back, and the bytes so far have curves for all the others, with their pressures and times. Opening those bytes keeps them all.
- `decode` accepts whatever `encode` returns, and gives the same strokes in the same order, within the same tolerances.

**A flush sends everything, and the stroke goes on.**
- Once its bytes have arrived, the unfinished stroke has a place for every sample so far, in order, within all three tolerances. After later calls, it lacks only samples that came since.
- Opening the bytes just after a flush finishes the stroke with all of those samples.
- A flush leaves the pen down, in the same stroke with the same samples, and erases and restores nothing.
- It can't be refused. If the pen is up, or no sample has been accepted since the last flush, it emits and changes nothing.

**Edits arrive, and outlast a sitting.** These and the promises above hold for a new encoder, and for one that's opened on its bytes, whole or cut short, through any number of sittings:
- Once all the bytes have arrived, in whatever chunks, the far end's `Decoder` has every stroke in order, and just those that you left erased are erased.
- `erase` and `restore` change only whether that one stroke is erased, and drawing erases and restores nothing. They're refused just when the pen is down or there's no such stroke. One that has nothing to do changes and emits nothing. That a refused one does the same is only tested.
- An erased stroke's replay has no points.
- `open` accepts bytes that end with a whole packet, and keeps their tolerances, strokes and erasures. It emits nothing unless the pen was down, and then only finishes that stroke. It never calls bytes invalid for being cut short, and emits nothing when it refuses.

**The eraser lists only finished strokes that aren't erased,** in rising order, and none for a negative radius or a number that isn't finite. Which of them it touches is only tested.

**Valid input is accepted.**
- `add` refuses a sample only if it's out of range, is earlier than the last, or follows at least 2^22 others in its stroke. A sample that's refused changes nothing.
- `encode` accepts any strokes that each have from 1 to 2^22 samples, in range and in order of time.

**Nothing crashes or hangs,** short of running out of memory.
- Encoding, flushing, erasing, restoring, decoding or opening any bytes, and calling `curves`, `replay` or `touched_strokes` on whatever they decode to, all end without a panic. The one exception is pushing more than 2^56 bytes into a decoder. For `replay`, it's proved for any view, `until` and `ink_reach`, with a closure that collects the points.
- Pushing more bytes, even damaged ones, never removes a stroke, changes nothing about a finished one but whether it's erased, and never moves the curves of an unfinished one. After a failure, every push fails in the same way and changes nothing.

### Where the proofs stop
- They start once a sample has been divided into steps, and found to be in range. That division, and the range's limits, are only tested.
- They end at the decoded curves, and the control points of pressure and time. `curves` is proved to return those curves multiplied by the step, but the rounding of that product isn't counted, and the points that `replay` gives are only tested.
- Which strokes are erased is proved for a `Decoder`, and only tested for `decode`.
- A stroke that's finished by opening has lost the samples whose curves weren't saved.
- `open` accepts some damaged bytes. That the far end can then follow what's added to them is only tested.
- They say nothing of the ink between two samples. Where the pen rests, they don't say in what order its pressures come, or which goes with which time, so an animation may show a press at any time in the rest.
- They show that a call ends, and not how soon.

## What's checked as it runs
The fitter, which is the code that finds curves, rounds each one that it tries to whole steps. It then measures the curve, and takes it only if it passes its samples within the tolerance and doesn't swing wide between them. If none does, it takes a straight line to the next sample, so the proof of the tolerance doesn't depend on a search that succeeds.

## What's only tested
- In your own units, a replay passes every sample within the tolerances, even at the limits of each range, and just after a flush. Pressure and time are checked one at a time, since in a rest they may not be right together.
- A replay has no pressure or time that's beyond the tolerance of those that the pen went through.
- `decode` and `finish` refuse bytes that stop in the middle of a stroke or an edit. `open` refuses those that stop inside a packet, with the longest length that opens, and refuses invalid ones as a decoder does.
- Bytes that stop partway through what one call appended also give ink with its samples' pressures and times.
- Reopening between strokes gives the same bytes as never closing.
- An edit takes at most 16 bytes, for each of a million strokes.
- The eraser finds every visible, finished stroke within its radius, and none that's half a tolerance further. It's compared with a plain version on scribbles, and tried on curves, tolerances, moves and radii of all sizes.
- The ink stays near the line between each two samples: within two tolerances, or one plus a quarter of their distance if that's more.
- Decoded curves share a direction where they meet away from a corner, whenever the fitter finds such a curve.
- Arcs that are flushed every 3 pixels or more take about a curve for each flush, and no joint turns by over 20 degrees.
- The corner detector agrees with a plain version, and keeps to the limits under Corners on random turns and bends.
- A replay is within a tenth of a pixel of the curves, at zooms from 10^-6 to 10^11 near zero, and at 10^6 near the edge of the range. So is what's within `ink_reach` of the screen. It stops at the time that it's given. Its numbers are finite, even for damaged bytes.
- Whatever the zoom and the tolerance, a curve's shape takes fewer than 2,000 points on an ordinary screen, and 20,000 on a `View` of any size.
- An app can be released, whichever public calls it makes, unless it says `must not panic`. test/release.sh releases an app that makes every call, and the two examples above, whose output it checks.
- Handwriting sheds most of its samples, and bytes from the first release still mean the same.

## Working on the package
Run `stet test` as you work, and `sh .ci/run` for every proof, test and script. NOTES.md has the rules that a change has to keep.

penstroke.stet has the public names, and src/format.stet describes the bytes. A sample goes from src/encoder.stet, which asks src/corners.stet for corners, to src/tracer.stet, which holds the window and asks src/fit.stet for curves. src/inker.stet then adds pressure and time, and src/sender.stet writes the packets. At the far end, src/decoder.stet reads them, and src/replay.stet and src/eraser.stet use the strokes.

The tests in tests/ are filed by subject, and share three files. inputs.tests has what they draw, helpers.tests makes their calls and measures the curves, and checks.tests checks the rules. The spec functions and the tests' plain versions are kept apart from the code that they check, however alike they look, so that one slip can't change both.
