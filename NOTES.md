# Notes

## Open questions about the spec
None.

## Rules that must always hold
1. The ink passes within the tolerance of everywhere that my pen was, in the same order, and with the pressure and the time that it had there.
2. No ink appears far from where my pen went.
3. However I draw, erase, restore and reopen, and however the bytes are cut into chunks, the far end ends up showing exactly the strokes that I've left unerased, in the order drawn. A tap is a dot, and even the lightest touch leaves some ink.
4. A corner that was detected is the end of a curve.
5. Bytes that were emitted never change, and whatever part of them has arrived can be drawn.
6. However long I keep the pen down, only a short window of samples is held back, and that goes for their pressures and times too.
7. No bytes, however damaged, crash or stall the program that decodes, reopens or draws them, or moves an eraser over them.
8. A valid sample is accepted, and the bytes of whatever was accepted can be decoded.
9. Closing and reopening between strokes, with the same options, gives the same bytes as never closing.
10. The eraser never misses a visible, finished stroke that it touches.
11. Later bytes change nothing about a finished stroke but whether it's erased.
12. Once a flush's bytes have arrived, the far end has everywhere that my pen has been, with its pressure and its time.
13. However often I flush, a stroke is still one stroke.
14. Any ink that has arrived has the pressure and the time that my pen had there, wherever the bytes stop.
15. Saved drawings open and mean the same as before, and any decoder that knows of erasing reads new ones.

## Other rules that a user would notice
- "Rounded" means both snapped and smooth. Control points are rounded to a grid before a curve is measured, and curves share a direction where they meet away from a corner, whenever the fitter finds such a curve.
- Position, pressure and time each have a tolerance of their own.
- A connection may delay the bytes and cut them anywhere. Resending, ordering and checksums are the transport's job.
- Pressure in a rest isn't tied to time. Its peaks are kept in order, but an animation may show them at any time in the rest.
- A slow pen's curves are prompt. One that moves less than about 25 tolerances in a window gets short curves, which keep the tolerance but can meet at any angle.
- Positions, pressures and times are stored in steps of half their tolerance.
- A tap that trembles is still a dot, as long as it stays within 63/64 of the tolerance of its rounded start.
- A turn within four tolerances of either end of a stroke isn't a corner, unless a flush made it one, and nor is any before the pen has left its start.
- A curve keeps the direction of the one before only if that one's last handle, or its line, is at least three steps long. A straight line may join at an angle of 1 in 20.
- Lifting a pen that's already up does nothing, but `encode` refuses a stroke with no samples.
- Times may repeat within a stroke, and may go back between strokes.
- Until a stroke is finished, later bytes may adjust its pressures and times, which stay within their tolerances. The curves themselves never move. Before the first one arrives, the stroke is a dot at its start.
- A replay may be more than a tenth of a pixel out in two cases: by one part in 10^7 if both the view, with `ink_reach` added on each side, and the curve are over a million pixels, and by the precision of an F64 once a position times the zoom is over about 10^14.
- After damaged bytes, a decoder keeps what it had and refuses everything more.
- A stroke that's finished by reopening keeps just what its saved bytes had. The samples that had no curve yet are lost, so rules 1, 3 and 4 don't cover those. Just after a flush, there are none.
- A flush is never refused, and leaves the pen down. It emits and changes nothing if the pen is up, or if no sample has been accepted since the last flush. Nor does it after a stroke's first sample, which `add` emits at once.
- A flush doesn't change whether a stroke is a tap, but may change which samples near it are corners. A turn that it cuts short is a corner at four fifths of `corner_degrees`, or at half or a little less if the samples are 4 to 8 tolerances apart, even if the stroke then ends.
- Flushing a pen that has stayed within the tolerance of the ink's end adds only pressure and time, unless the flush finds a corner.
- `held_samples` is 1 after a flush with the pen down. That sample has been sent, and is kept for the next curve to start from.
- A flush changes no refusal but one. The limit on a stroke's length is the format's, and counts the curves that have been emitted, so a flushed stroke may reach it at another sample (rule 8).
- Bytes that stop right after the header open as a drawing with no strokes, and with the header's tolerances. `decode` calls them cut short until a stroke follows.
- A negative number is no stroke's number.
- A decoder refuses an erasure or a restoration of a stroke that hasn't begun. It accepts one that changes nothing, though no encoder emits that.
- The eraser measures to the middle of the ink, whatever width an app draws it with.
