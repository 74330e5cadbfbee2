# Notes

## Open questions about the spec
- **Does "rounded" mean snapped to a grid, or smooth?** Both are done. Control points are rounded to a grid before a curve is measured, and curves share a direction where they meet away from a corner, whenever the fitter finds such a curve.
- **Does "the tolerance" cover pressure and time?** It's taken to. Position, pressure and time each have a tolerance of their own.
- **What does a patchy connection do to the bytes?** It's taken to delay them and to cut them anywhere. Resending, ordering and checksums are left to the transport. Over half of all single flipped bits give a wrong drawing with no error. A checksum on each packet would catch them, but needs a new version of the format.
- **Should a replay keep the timing of pressure while the pen rests?** It doesn't, since pressure is tied to places on the stroke. The peaks of a rest are kept in order, but an animation may show them at any time in it. Tying pressure to time there would take more control points.
- **Should a slow pen's curves be smooth, or prompt?** They're prompt. A pen that moves less than about 25 tolerances in a window gets short curves, which keep the tolerance but can meet at any angle, and that shows when zoomed in. Avoiding it means holding more than `window` samples.

## Rules that must always hold
1. The ink passes within the tolerance of everywhere that my pen was, in the same order, and with the pressure and the time that it had there.
2. No ink appears far from where my pen went.
3. I get back exactly the strokes that I drew, in order. A tap is a dot, and even the lightest touch leaves some ink.
4. A corner that was detected is the end of a curve.
5. Bytes that were emitted never change, and whatever part of them has arrived can be drawn.
6. However long I keep the pen down, only a short window of samples is held back, and that goes for their pressures and times too.
7. No bytes, however damaged, crash or stall the program that decodes or draws them.
8. A valid sample is accepted, and the bytes of whatever was accepted can be decoded.

## Other rules that a user would notice
- Positions, pressures and times are stored in steps of half their tolerance.
- A tap that trembles is still a dot, as long as it stays inside the tolerance of its rounded start.
- A turn within four tolerances of either end of a stroke isn't a corner, and nor is any before the pen has left its start.
- A curve keeps the direction of the one before only if that one's last handle, or its line, is at least three steps long. A straight line may join at an angle of 1 in 20.
- Lifting a pen that's already up does nothing, but `encode` refuses a stroke with no samples.
- Times may repeat within a stroke, and may go back between strokes.
- Until a stroke is finished, the pressure and time of its last `window` samples that have curves may just be the last that arrived. Later bytes correct those, and may adjust earlier ones within their tolerances. The curves themselves never move. Before the first one arrives, the stroke is a dot at its start.
- A replay may be more than a tenth of a pixel out in two cases: by one part in 10^7 if both the view and the curve are over a million pixels, and by the precision of an F64 once a position times the zoom is over about 10^14.
- After damaged bytes, a decoder keeps what it had and refuses everything more.
- Each encoder's bytes are a drawing of their own. A new encoder can't continue an old one's bytes.
