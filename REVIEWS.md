# Reviews

## 2027-01-07, at 2697a06
Options are the defaults. Unless they're given, pressures are 0.5 and samples are 4 ms apart.

### What was tried
- 100,000 drawings of three strokes, against the checks of tests/rules.tests: scribbles, grid walks with many ties, retraced lines, tiny loops, rests and light touches. They mixed flushes, refused samples, edits, reopening and small chunks, with windows from 2 to 256. None broke a rule.
- The eraser, zooms from 0.01 to 10^8, and `until`, against separate geometry on 150 scribbles. All agreed.
- Strokes of a million samples, unflushed and flushed after each. The slowest, a tight zigzag with a window of 256, took 14 s.
- Corners of known angles, at several speeds, with and without a tremor.
- Every flipped bit of a small drawing, a tail of zeros, a repeated chunk, and the same drawing twice.
- README.md's examples from another project, the demo and the benchmark. Their sizes are as it says.

### Bugs
Neither loses a sample or takes the ink out of its tolerance.

**1. Plain corners, even right angles, are missed and come back rounded.** README.md says that a turn of more than 50 degrees within four tolerances of a point is a corner, and SPEC.md that corners are kept. Each stroke here is two straight legs that meet at (0, 0), far from its ends. So a curve should end there, or at a sample beside it.

| Pen | Samples | What comes back |
|-|-|-|
| Brisk, with a right angle between two samples | (-28.5, 0), (-25.5, 0) … (-1.5, 0), and then (0, 1.5), (0, 4.5) … (0, 28.5) | One smooth curve for the whole L, with controls at (9.25, 1.5) and (-1.5, -9.25). |
| Slow, with a right angle and a tremor of under a third of the tolerance | (0.05 min(i, 0) + 0.15 cos 3i, 0.05 max(i, 0) + 0.15 sin 3i), for i from -200 to 200 | One curve goes round the corner, from (-4, 0.25) to (0.25, 2.25). |
| Steady, with a turn of 53 degrees on a sample | (i / 5, 0) for i from -51 to -1, and then (0.12i, 0.16i) for i from 0 to 50 | One curve for the whole stroke. |

A curve does end at (0, 0) if the first has a sample on its tip, if the second has no tremor, or if the third starts at -50. Of 50 corners placed at random, a pen that moves 3 pixels a sample missed 5 at 90 degrees, 19 at 70 and 26 at 60. One that moves 0.05, and trembles by up to 0.25, ended no curve within a pixel of 27 of 50 right angles.

**2. A tap that stays just inside the tolerance isn't a dot.** This one is slight. NOTES.md says that a tap is a dot "as long as it stays inside the tolerance of its rounded start", so (0, 0), (0.495, 0) should be one. It's a line to (0.5, 0). README.md says 63/64 of the tolerance, which is what the program does.

### Known gaps, for the owner to decide
README.md or NOTES.md names each of these, but each could hurt a user.

1. **Damage can pass for a cut, and README.md's way to reopen then deletes the drawing.** Take the 61 bytes of `page()` in tests/helpers.tests, and flip the bit worth 4 in the byte at offset 33. `open` fails with `truncated(33)`. Cutting the saved copy there, as the example says, leaves one dot of the three strokes. Of all 488 single flips, 347 decode with no error, and four of those lose two strokes. Checksums are left to the transport, but a saved file has no transport.
2. **Flushing on a timer makes slow, smooth lines jagged.** Draw 480 samples, 0.3 apart, along a circle of radius 80 around (200, 200). That's 4 smooth curves. Flushed ten times a second, as README.md suggests, it's 140, and 81 of their joints turn by over 10 degrees, up to 90. The ticket's faster circle gets 14 such joints, up to 27 degrees. They're within the tolerance, but stay in the drawing and would show when it's zoomed. README.md gives only bytes as the cost.
3. **An animation can show a press seconds early.** Hold the pen at (0, 0) with a pressure of 0.2 until 2,000 ms, and 0.9 from then until 2,100. A replay until 1,000 ends with a pressure of 0.9. With a flush every 24 samples, a replay until 100 ends with 0.195 at first, and with 0.9 once the rest has arrived.
4. **A far end that's out of step draws wrong ink, with no error.** Pushing the last 13 bytes of `page()` twice adds a line from (-50, 60) to (50, 60). Or send a tap at (50, 20), lose it in a crash before it's saved, reopen, and tap (60, 25) and (0, 40). The far end never shows the first of those, and shows the second at (-10, 35).
5. **Ink bows out between distant samples.** For (0, 0), (100, 0), (190, 99), it's 11 pixels from the lines that join them. That would matter to an app that gives a shape by its vertices.
6. **A drawing can open and yet not decode.** Cut `page()` to 30 bytes. `open` says to keep 28, and opens those, but `decode` refuses them with `truncated(28)` until a stroke is drawn.

### What's called proved
Two slips were made in a scratch copy, and all 393 claims were still proved. The committed code has neither, and tests cover both. README.md is corrected in the next commit.
- An `erase` or a `restore` that's refused with `:no_such_stroke` first erases stroke 0, and emits that.
- `decode` marks the first stroke of every drawing as erased.
