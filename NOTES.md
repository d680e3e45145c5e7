# Notes

## Open questions about the spec
- **How much light is a dappled minute?** The spec doesn't say, but "takes away the most" has to
  compare a bare tree with a wall. Here a dappled minute is worth half a sunny one. That weight only
  affects the ranking and its "light" figure: sunny, dappled and shaded time is always shown apart.
- **Is a tree in leaf full shade?** Here it is, and only bare trees give dappled light.
- **Which daylight?** Here it's the minutes in which the sun's centre is above a level horizon, with
  no refraction. An almanac's day is about ten minutes longer at middle latitudes.

## Rules that must always hold
1. Sunny, dappled and shaded minutes add up exactly to each day's daylight.
2. A bare tree never counts as full shade, however many of them stand in a row.
3. An obstacle is credited only with the light that removing it would really restore.
4. The obstacle that's named is the one that takes away the most, and none is named if removing it
   would restore nothing.
5. The sun is where it really would be, in both hemispheres, in the tropics and at the poles.
6. The picture agrees with the numbers: an outline covers just the sky that its obstacle hides.
