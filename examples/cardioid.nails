// Each nail joined to its double makes a heart, and to its triple a kidney.
ring rim 180 radius 200

thread crimson #e8465a
  join rim[n] to rim[2n]

thread gold #f0c060
  join rim[n] to rim[3n]
