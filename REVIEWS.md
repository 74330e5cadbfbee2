# Reviews

## 2027-01-07, at 2697a06
Options are the defaults. Unless they're given, pressures are 0.5 and samples are 4 ms apart.

### What was tried
- 100,000 drawings of three strokes, against the checks of tests/rules.tests: scribbles, grid walks with many ties, retraced lines, tiny loops, rests and light touches. They mixed flushes, refused samples, edits, reopening and small chunks, with windows from 2 to 256. None broke a rule.
- The eraser, zooms from 0.01 to 10^8, and `until`, against separate geometry on 150 scribbles. All agreed.
- Strokes of a million samples, unflushed and flushed after each. The slowest, a tight zigzag with a window of 256, took 14 s.
- Corners of known angles, at several speeds, with and without a tremor.
- Every flipped bit of a small drawing, a tail of zeros, a repeated chunk, and the same drawing twice.
- README.md's examples from another project, the demo and the benchmark. Their sizes are as it says.

### Bugs
Neither loses a sample or takes the ink out of its tolerance.

**1. Plain corners, even right angles, are missed and come back rounded.** README.md says that a turn of more than 50 degrees within four tolerances of a point is a corner, and SPEC.md that corners are kept. Each stroke here is two straight legs that meet at (0, 0), far from its ends. So a curve should end there, or at a sample beside it.

| Pen | Samples | What comes back |
|-|-|-|
| Brisk, with a right angle between two samples | (-28.5, 0), (-25.5, 0) … (-1.5, 0), and then (0, 1.5), (0, 4.5) … (0, 28.5) | One smooth curve for the whole L, with controls at (9.25, 1.5) and (-1.5, -9.25). |
| Slow, with a right angle and a tremor of under a third of the tolerance | (0.05 min(i, 0) + 0.15 cos 3i, 0.05 max(i, 0) + 0.15 sin 3i), for i from -200 to 200 | One curve goes round the corner, from (-4, 0.25) to (0.25, 2.25). |
| Steady, with a turn of 53 degrees on a sample | (i / 5, 0) for i from -51 to -1, and then (0.12i, 0.16i) for i from 0 to 50 | One curve for the whole stroke. |

A curve does end at (0, 0) if the first has a sample on its tip, if the second has no tremor, or if the third starts at -50. Of 50 corners placed at random, a pen that moves 3 pixels a sample missed 5 at 90 degrees, 19 at 70 and 26 at 60. One that moves 0.05, and trembles by up to 0.25, ended no curve within a pixel of 27 of 50 right angles.

**2. A tap that stays just inside the tolerance isn't a dot.** This one is slight. NOTES.md says that a tap is a dot "as long as it stays inside the tolerance of its rounded start", so (0, 0), (0.495, 0) should be one. It's a line to (0.5, 0). README.md says 63/64 of the tolerance, which is what the program does.

### Known gaps, for the owner to decide
README.md or NOTES.md names each of these, but each could hurt a user.

1. **Damage can pass for a cut, and README.md's way to reopen then deletes the drawing.** Take the 61 bytes of `page()` in tests/helpers.tests, and flip the bit worth 4 in the byte at offset 33. `open` fails with `truncated(33)`. Cutting the saved copy there, as the example says, leaves one dot of the three strokes. Of all 488 single flips, 347 decode with no error, and four of those lose two strokes. Checksums are left to the transport, but a saved file has no transport.
2. **Flushing on a timer makes slow, smooth lines jagged.** Draw 480 samples, 0.3 apart, along a circle of radius 80 around (200, 200). That's 4 smooth curves. Flushed ten times a second, as README.md suggests, it's 140, and 81 of their joints turn by over 10 degrees, up to 90. The ticket's faster circle gets 14 such joints, up to 27 degrees. They're within the tolerance, but stay in the drawing and would show when it's zoomed. README.md gives only bytes as the cost.
3. **An animation can show a press seconds early.** Hold the pen at (0, 0) with a pressure of 0.2 until 2,000 ms, and 0.9 from then until 2,100. A replay until 1,000 ends with a pressure of 0.9. With a flush every 24 samples, a replay until 100 ends with 0.195 at first, and with 0.9 once the rest has arrived.
4. **A far end that's out of step draws wrong ink, with no error.** Pushing the last 13 bytes of `page()` twice adds a line from (-50, 60) to (50, 60). Or send a tap at (50, 20), lose it in a crash before it's saved, reopen, and tap (60, 25) and (0, 40). The far end never shows the first of those, and shows the second at (-10, 35).
5. **Ink bows out between distant samples.** For (0, 0), (100, 0), (190, 99), it's 11 pixels from the lines that join them. That would matter to an app that gives a shape by its vertices.
6. **A drawing can open and yet not decode.** Cut `page()` to 30 bytes. `open` says to keep 28, and opens those, but `decode` refuses them with `truncated(28)` until a stroke is drawn.

### What's called proved
Two slips were made in a scratch copy, and all 393 claims were still proved. The committed code has neither, and tests cover both. README.md is corrected in the next commit.
- An `erase` or a `restore` that's refused with `:no_such_stroke` first erases stroke 0, and emits that.
- `decode` marks the first stroke of every drawing as erased.

## 2027-01-07, a second review, at d80d9b6
This one looked where the first didn't. The code is the same, so the first one's bugs still stand. The defaults are as above.

### What was tried
- Building, testing and releasing programs that import the package. Up to 800,000 samples, with flushes, edits and a decoder that's fed a byte at a time, the time grows in proportion, even unoptimized.
- The 125 tests as JavaScript and as Wasm. All passed.
- 20,000 scribbles against the checks of tests/rules.tests, with tolerances from about 10^-95 to 10^95, corner angles from 0 to 180 degrees, and negative pressures and times. None broke a rule.
- Earlier versions, built from the history, on 2,000 drawings. Three old decoders read flushed and reopened drawings just as today's does, and unflushed bytes are the same as at ce22178.
- The joints of some 35,000 lines, arcs and waves that were never flushed, tremors inside the tolerance, whole-pixel input, and clean turns at nine values of `corner_degrees`.
- The edge of wide ink, at zooms from 100 to 10,000.

### Bugs
**1. A program that calls `View.replay` can't be released, and that includes README.md's first example.** Run `stet new app tool`, and in it `stet add PATH/TO/THIS/FOLDER ink/penstroke`. Make that example src/main.stet, remove the starter's other sources and tests, and run `stet accept` and `stet release`.

It should be released, since SPEC.md asks for a package that other programs import, and `replay` is their only way to get pressure and time. It builds and runs, but the release fails:

    deps/ink.penstroke/src/replay.stet:61:17: error: unproved: This value may not satisfy its `where`
    clause, and `must only panic explicitly` covers it. This is in package `ink/penstroke`. Its author
    needs to fix it.

It still fails after `stet prove deps`, and if the app calls `replay` from a function that claims `never panics`. The example is released if it calls `curves()` instead, or uses the package as it was at 3d98f58. Nothing in this project shows the failure: `stet release` passes here, for the package and for the demo.

**2. At a deep zoom, ink that should fill the screen isn't there.** This one is slight, since it takes ink that's over two screens wide. Draw (50 cos(i / 20), 50 sin(i / 20)) for i from 0 to 125, and replay it on `View { width: 800.0, height: 600.0, zoom: 4000.0, left: 0.0, top: 50.25 }`. At the demo's width, the ink reaches 2,600 pixels to each side of its middle.

The decoded curve is 1,935 to 2,543 pixels from the screen's corners, so the whole screen is ink. The replay's lines are at least 4,949 away, so it's blank. At a zoom of 1,000 it's right, and at 2,000 the edge is some 60 pixels out. SPEC.md says "at any zoom", README.md says that a replay is within a tenth of a pixel of the curves, and neither of NOTES.md's two exceptions applies. Only the comment on `replay` says that parts more than a screen out of sight get few points.

### Known gaps, for the owner to decide
README.md or NOTES.md allows each of these, but each could hurt a user.

1. **The saved part of a stroke can have no pressure at all.** Add (i / 2, 0) with the pressure 0.004i, for i from 0 to 199, and open the bytes with no flush, as after a crash. The stroke runs to (62, 0), where the pressure was 0.5, but its pressure and time are 0 all along, for good. An app whose width follows pressure shows nothing. A flush before the crash prevents it.
2. **A perfectly straight line can get a hook, with no flush.** For (0.3i, 0.2i), with i from 0 to 128, the second curve ends at (37, 24.5) heading across the line, and the third turns back by 79 degrees. It's within the tolerance, but would show when zoomed. Of 28,000 clean straight lines, about 70 had a joint of over 15 degrees.
3. **Reopening with a finer tolerance is ignored, and the app can't ask which one it got.** Open `page()` with a position tolerance of 0.01, and draw (10.1, 10.1), (10.2, 10.4), (10.4, 10.1). That's a dot at (10, 10). In a new drawing it's the two lines.
4. **Erasing hides nothing from whoever gets the file.** Erase stroke 0 of `page()`. The 69 bytes begin with the old 61, so dropping the last 8 brings it back, and no call writes a copy without it. A decoder from before there were edits goes on showing it, and gets no later stroke.
