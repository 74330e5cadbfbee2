# Notes

## Open questions about the spec
- **Does "rounded" mean snapped to a grid, or smooth?** Both are done. Control points are rounded to a grid before a curve is measured, and curves share a direction where they meet away from a corner, whenever such a curve fits.
- **Does "the tolerance" cover pressure and time?** It's taken to. Position, pressure and time each have a tolerance of their own.
- **What does a patchy connection do to the bytes?** It's taken to delay them and to cut them anywhere. Resending, ordering and checksums are left to the transport.

## Rules that must always hold
1. The ink passes within the tolerance of everywhere that my pen was, in the same order, and with the pressure and the time that it had there.
2. No ink appears far from where my pen went.
3. I get back exactly the strokes that I drew, in order, and a tap is a dot.
4. A corner that was detected is the end of a curve.
5. Bytes that were emitted never change, and whatever part of them has arrived can be drawn.
6. However long I keep the pen down, only a short window of samples is held back.
7. No bytes, however damaged, crash the program that decodes them.
