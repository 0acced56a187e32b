// Six petals around a ring of light, with a flower inside.
ring rim 216 radius 240
ring hub 108 radius 84

// Indigo has loose ends that are nine nails apart.
hops 9

thread indigo #6a6cf0
  join rim[n] to rim[7n + 108]

thread teal #30d0c0
  join rim[2n] to hub[n + 21] for 0..107
  join rim[2n] to hub[n - 21] for 0..107

thread gold #ffcf66
  join hub[n] to hub[7n]
