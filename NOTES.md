# Notes

## Open questions
- **How little of the box is too little?** The spec gives no number. It's under 70% of the places, unless `--min-coverage` says otherwise.
- **Which files do real recordings come in?** The spec names no format, so the program reads plain text, in seconds and centimeters.
- **Does "a pinned earlier one" mean earlier in the session?** It's taken to mean pinned earlier, so the window may slide to either side of it.

## Rules that must always hold
1. Every spike in my window is counted once: on the map, as lost tracking or as stillness.
2. A place's rate is its spikes divided by the time spent there, and a moment that's excluded adds to neither.
3. A place that the animal didn't visit stays blank. It's never shown as silent, or filled in from its neighbors.
4. I'm never given a spacing when too little of the box was visited.
5. A spacing and an orientation that I'm given are the cell's, and a cell with no pattern gets none, apart from rare chance.
6. The window stays inside the session, and the maps and numbers on the screen are that window's.
7. The pinned window stays as I pinned it, wherever I slide.
