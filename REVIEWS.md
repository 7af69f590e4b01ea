# Reviews

## 2027-01-07, at baa8441

No bug was found.

### What was tried
All from programs that add the package with `stet add`, as a game would.

- 100,000 random lamps, cones and suns against separate floating-point formulas, with no bands,
  nearest bands and bands that round up. Every error was within the README's bounds, and no light got
  past a rim or an edge.
- 5,000 scenes with walls on a grid, for many ties, against a separate shadow test, pixel by pixel.
  That included one-way and low walls, the world's edge, reversed and doubled lists, a reused frame
  and `brightness`.
- Empty surfaces, wrong sizes, angles of ±1e308 and eight kinds of number that are out of range.
- A frame of over 4 GiB, a million-pixel row and column, a 16,384-pixel square with 10,000 lamps and
  100,000 walls, and 1,000 copies of one lamp and one wall. No call took much over 4 s.
- The same 60 scenes in development, plain, release, AVX2, Wasm and JavaScript builds, on one core and
  in parallel calls. All gave the same hash. A web page and the demo's pictures were right too.
  ARM, Mac and Windows builds couldn't be made.

### For the owner to decide
None of these breaks a written rule, but each could hurt a game. Pixels are white, and the background
shows as 32.

1. **Should the README warn about JavaScript builds?** A web page is built as JavaScript by default.
   A 1920 by 1080 frame with 64 lamps of radius 200 takes 8.5 s as JavaScript under Node, about 50 ms
   as Wasm, and 2 ms as a native program. The README gives only native times.
2. **Should a normal of (127, 127, 255) count as flat?** A tool that rounds down writes that for flat,
   and here it leans by 0.6°. With 4 bands that round up, `Light.lamp(0, 0, 400, height: 1)` then
   leaves 36% of its circle dark: (300, 0) is 96, but (-300, 0) is 32. It's 23% at a height of 2, 2%
   at 4, and none at the default. A level sun from 180° gives such a floor a whole band.
3. **Should cones that share an edge leave a seam?** Take two at (0, 0), of radius 400 and spread 90°,
   aimed at 0° and 90°, with 4 bands that round up. (100, 99) and (100, 101) are 96, but (100, 100) is
   32, as a pixel on an edge gets nothing. A beam can't be wider than 180°, so a wider one needs two.
4. **Should a lamp that's exactly on a wall light both sides?** The ticket for walls asked for that,
   but a torch mounted on a sealed room's wall, or carried right up to it, shines outside. With walls
   from (-30, -30) to (30, 30) and a lamp of radius 200 at (30, 0), (60, 0) is 210.
5. **Should a character under a strong blue light measure as dark?** With no background, a flat pixel
   under a 1,600% lamp measures 29 if it's pure blue, 76 if it's red and 150 if it's green. The demo
   calls anything under 100 hidden. The README didn't give these weights, and now does.

The gaps in sharp highlights (63 steps seen, at a polish of 64) and in faint lights (100 at 1% show as
244) are as documented, and the owner accepted both in the ticket for walls.
