# Reviews

## 2027-01-07, at baa8441

No bug was found.

### What was tried
All from programs that add the package with `stet add`, as a game would.

- 100,000 random lamps, cones and suns against separate floating-point formulas, with no bands,
  nearest bands and bands that round up. Every error was within the README's bounds, and no light got
  past a rim or an edge.
- 5,000 scenes with walls on a grid, for many ties, against a separate shadow test, pixel by pixel.
  That included one-way and low walls, the world's edge, reversed and doubled lists, a reused frame
  and `brightness`.
- Empty surfaces, wrong sizes, angles of ±1e308 and eight kinds of number that are out of range.
- A frame of over 4 GiB, a million-pixel row and column, a 16,384-pixel square with 10,000 lamps and
  100,000 walls, and 1,000 copies of one lamp and one wall. No call took much over 4 s.
- The same 60 scenes in development, plain, release, AVX2, Wasm and JavaScript builds, on one core and
  in parallel calls. All gave the same hash. A web page and the demo's pictures were right too.
  ARM, Mac and Windows builds couldn't be made.

### For the owner to decide
None of these breaks a written rule, but each could hurt a game. Pixels are white, and the background
shows as 32.

1. **Should the README warn about JavaScript builds?** A web page is built as JavaScript by default.
   A 1920 by 1080 frame with 64 lamps of radius 200 takes 8.5 s as JavaScript under Node, about 50 ms
   as Wasm, and 2 ms as a native program. The README gives only native times.
2. **Should a normal of (127, 127, 255) count as flat?** A tool that rounds down writes that for flat,
   and here it leans by 0.6°. With 4 bands that round up, `Light.lamp(0, 0, 400, height: 1)` then
   leaves 36% of its circle dark: (300, 0) is 96, but (-300, 0) is 32. It's 23% at a height of 2, 2%
   at 4, and none at the default. A level sun from 180° gives such a floor a whole band.
3. **Should cones that share an edge leave a seam?** Take two at (0, 0), of radius 400 and spread 90°,
   aimed at 0° and 90°, with 4 bands that round up. (100, 99) and (100, 101) are 96, but (100, 100) is
   32, as a pixel on an edge gets nothing. A beam can't be wider than 180°, so a wider one needs two.
4. **Should a lamp that's exactly on a wall light both sides?** The ticket for walls asked for that,
   but a torch mounted on a sealed room's wall, or carried right up to it, shines outside. With walls
   from (-30, -30) to (30, 30) and a lamp of radius 200 at (30, 0), (60, 0) is 210.
5. **Should a character under a strong blue light measure as dark?** With no background, a flat pixel
   under a 1,600% lamp measures 29 if it's pure blue, 76 if it's red and 150 if it's green. The demo
   calls anything under 100 hidden. The README didn't give these weights, and now does.

The gaps in sharp highlights (63 steps seen, at a polish of 64) and in faint lights (100 at 1% show as
244) are as documented, and the owner accepted both in the ticket for walls.

## 2027-01-07, at 175e593

No bug was found. This review looked where the one above didn't.

### What was tried
All from programs that add the package with `stet add`.

- All 8 million normals that face the viewer, under 120 suns, with green up and down, and 200 million
  pixels of lamps' highlights, against separate floating-point formulas. Every highlight of a lamp
  was within the README's 0.004.
- 20,000 scenes of up to four colored lamps, at up to 1,600%, on colored paint with a colored
  background. No byte was 1.4 steps off.
- 4,000 shadows of the sun against its true angle, from nearly level to nearly overhead. Just 227 of 18
  million shaded pixels were over a pixel off. The three that were looked at were in shadows over
  1,700 pixels long, as NOTES.md allows.
- A sealed room under suns from 720 sides, and cones with no spread at 720 aims. Neither lit a pixel.
- A C program that calls a wrapper, on 10,080 surfaces of every width up to 140, with each grid
  against unreadable memory. The hash was the same with `--min`, with the code for processors that
  lack AVX2, on three cores, from eight threads at once and after a fork.
- Grids at odd addresses, lights and a frame that are worked out at build time, and a call that's
  stopped by a limit on CPU time and then followed by another. Lighting a picture in place doesn't
  compile, as is right.
- The README's advice to write `claim never panics` on a caller, which releases, and `stet prove deps`.
- About 60 timings that change one thing, such as the walls' length, the number of suns or the
  surface's shape. No call took much over half a second.

### For the owner to decide
None of these breaks a written rule. Times are for 1920 by 1080 on 4 cores, with 64 lamps of radius
200 on the screen, which take 2 ms with no walls.

1. **Should long, slanting walls cost so much when they can't matter?** `Wall(-4000 - i, 3000,
   3000 - i, -4000)` passes over 700 pixels from the screen, and changes no byte. But 200 of those
   make a frame take 13 ms, and 2,000 make it take 117 ms. Upright ones cost nothing, and nor do the
   200 if each is cut into 14 pieces. An isometric level of 2,000 walls, each 2,048 across, was fine.
2. **Should a far lamp slow down the other lights?** Add 1,500 sparks, and 3,000 short walls of height
   24 over three screens by three, and a frame takes 4 ms. Two lamps of radius 4,096 and height 300,
   at (-1500, -1000) and (3400, 2000), take 12 ms by themselves with those walls. Together it's 29 ms.
3. **Should a prop's outline shade its neighbor, or itself?** The README says that a crate that's
   outlined clockwise stays lit, but that's only so of a lone, convex one. Take a lamp of radius 200
   at (0, 0), and a crate of height 18 from (60, -10) to (80, 10), where (70, 0) is 114. Put another
   beside it, from (40, -10) to (60, 10), and that's 32, though they're the same height. An L-shaped
   prop darkens its own arm.
4. **Should a game be able to read, compare or save a light or a wall?** It can't get a position
   back, use `==` or `has`, or put either in a record that `is Json`. So to move a torch, remove a
   door or save a level, it has to keep its own copy of every number. The README doesn't say so.
5. **Should three figures in the README be raised?**
   - Highlights were up to 13 steps off at the default polish and 95 at 64, where it gives 10 and 71.
     That takes a normal that's a little short, as filtering leaves them. On black paint, with a shine
     of 100, a polish of 64 and `Light.sun(8.0, 84.0)`, (133, 132, 248) shows 249, and should be 154.
   - "Within 0.015° of side-on" fails for a normal that's nearly zero. (127, 127, 128) is 0.1° off.
   - A call from C used 36 to 40 KB of stack with its wrapper, where it gives about 30.
