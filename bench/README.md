# Times

These are for native programs. To run a benchmark, build it first:

    stet build bench/main.stet -o tmp/bench && tmp/bench

A game's build of the package can keep other guards than a build in this folder does, and
test/guards.sh fails if it gains one. So judge a change in a game, with the old version beside it, and
again with `--no-avx512` at the end of each build:

    mkdir -p tmp/before && git archive HEAD | tar -x -C tmp/before
    bench/in_game.sh tmp/before tmp/old && bench/in_game.sh . tmp/new
    stet profile tmp/old tmp/new --for 2m --command '$PROGRAM > /dev/null'

A surface is cut into tiles of 64 by 16 pixels, which are shared among the cores. Each tile finds the
lights that reach it, and shades them in 16-bit vector lanes, in just the blocks of 8 by 4 pixels
where they can show.

## Lights

These are the best of several runs of bench/main.stet and bench/night.stet, for a 1920 by 1080 frame,
on a busy 2 GHz Xeon where times vary by up to half:

| Work | 4 cores, AVX-512 | 1 core, AVX-512 | 1 core, AVX2 |
|-|-:|-:|-:|
| The sun | 0.6 ms | 1.9 ms | 2.6 ms |
| 64 lamps of radius 200 | 1.3 ms | 4.0 ms | 5.3 ms |
| 16 lamps over the whole screen | 3.2 ms | 11 ms | 15 ms |
| 10,000 lamps of radius 16 | 2.1 ms | 7.5 ms | 9.5 ms |
| A night level of 1,800 lights, with shine | 2.4 ms | 9.3 ms | 13 ms |
| That level's 200 characters of about 48 by 64 | 2.4 ms | 4.0 ms | 5.1 ms |
| Their brightness | 1.6 ms | 2.5 ms | 3.2 ms |

## Walls

bench/night.stet adds 2,000 walls to that level if it's given `walls`, as rooms, pillars, crates and
fences. With `far-walls`, they're too far away to matter. These times were all taken together:

| The night level | Walls | 4 cores, AVX-512 | 1 core, AVX-512 | 1 core, AVX2 |
|-|-|-:|-:|-:|
| The screen | none | 2.5 ms | 8.2 ms | 12 ms |
| | 2,000 far away | 2.5 ms | 8.3 ms | 12 ms |
| | 2,000 | 3.7 ms | 11 ms | 15 ms |
| 200 characters | none | 2.3 ms | 3.5 ms | 4.6 ms |
| | 2,000 far away | 3.1 ms | 4.1 ms | 5.7 ms |
| | 2,000 | 3.9 ms | 5.3 ms | 7.0 ms |
| Their brightness | none | 1.6 ms | 2.1 ms | 2.8 ms |
| | 2,000 far away | 2.3 ms | 2.8 ms | 3.9 ms |
| | 2,000 | 3.0 ms | 3.9 ms | 5.2 ms |

A long, slanting wall that passes outside the lights' rays costs about as little as an upright one.
Far lights have long lists of walls to go through, but the lamps that are much nearer to a tile get
lists of their own, so the two take about as long together as apart. bench/walls.stet times both, on
4 cores:

| Lights | Walls | A 1920 by 1080 frame | 200 characters' brightness |
|-|-|-:|-:|
| 64 lamps | none | 0.9 ms | 0.9 ms |
| | 2,000 upright, off the screen | 0.9 ms | 1.1 ms |
| | 2,000 slanting, off the screen | 0.9 ms | 1.3 ms |
| 64 lamps and 1,500 sparks | 3,000 low | 1.8 ms | 1.5 ms |
| 2 far lamps of radius 4,096 | 3,000 low | 6 ms | 6 ms |
| All of those | 3,000 low | 8 ms | 7 ms |
