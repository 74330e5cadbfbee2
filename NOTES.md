# Notes

## Open questions about the spec
None.

## Rules that must always hold
1. Wherever the bytes stop, the ink that has arrived passes within the tolerance of where my pen was, in the same order, and with the pressure and the time that it had there. Once the bytes of a lift or a flush have arrived, it has everywhere that my pen has been.
2. No ink appears far from where my pen went.
3. However I draw, flush, erase, restore and reopen, and however the bytes are cut into chunks, the far end ends up showing exactly the strokes that I've left unerased, each as one stroke, in the order drawn. A tap is a dot, and even the lightest touch leaves some ink.
4. A corner that was detected is the end of a curve.
5. Bytes that were emitted never change, and whatever part of them has arrived can be drawn. Later bytes change nothing about a finished stroke but whether it's erased.
6. However long I keep the pen down, only a short window of samples is held back, with their pressures and times. Rules 1, 3 and 4 don't cover those that are still held when the app stops.
7. No bytes, however damaged, crash or stall the program that decodes, reopens or draws them, or moves an eraser over them.
8. A valid sample is accepted, and the bytes of whatever was accepted can be decoded.
9. Closing and reopening between strokes, with the same options, gives the same bytes as never closing.
10. The eraser never misses a visible, finished stroke that it touches.
11. A saved drawing opens and means the same in every later version, and any decoder that knows of erasing reads what a later version writes.

## Other rules that a user would notice
- Lifting a pen that's already up does nothing, but `encode` refuses a stroke with no samples.
- Times may repeat within a stroke, and may go back between strokes.
- The limit on a stroke's length counts the curves that have been emitted, so a flushed stroke may reach it at another sample.
- Where the pen rests, the peaks of its pressure are kept in order.
- A slow pen's curves are prompt. One that moves less than about 25 tolerances in a window gets short curves, which keep the tolerance but can meet at any angle.
- A curve keeps the direction of the one before only if that one's last handle, or its line, is at least three steps long. A straight line may join at an angle of 1 in 20.
- No turn is a corner until the pen has left its start.
- `add` emits a stroke's first sample at once, so a flush just after it emits and changes nothing. Until its first curve arrives, the stroke is a dot there.
- Flushing a pen that has stayed within the tolerance of the ink's end adds only pressure and time, unless the flush finds a corner.
- `held_samples` is 1 after a flush with the pen down. That sample has been sent, and is kept for the next curve to start from.
- Until a stroke is finished, later bytes may adjust its pressures and times, which stay within their tolerances.
- A replay may be more than a tenth of a pixel out in two cases: by one part in 10^7 if both the view, with `ink_reach` added on each side, and the curve are over a million pixels, and by the precision of an F64 once a position times the zoom is over about 10^14.
- Bytes that stop right after the header open as a drawing with no strokes, and with the header's tolerances. `decode` calls them cut short until a stroke follows.
- A decoder refuses an erasure or a restoration of a stroke that hasn't begun. It accepts one that changes nothing, though no encoder emits that.
- The eraser measures to the middle of the ink, whatever width an app draws it with.
