ring rim 12 radius 100 wraps 4
thread gold #e8b84a
  join rim[n] to rim[2n]
