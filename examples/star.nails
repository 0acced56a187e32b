// Straight rows make parabolas. The four spokes share the nail in the middle.
board #f4ecd8
line north 31 from 0,0 to 0,-180
line east 31 from 0,0 to 180,0
line south 31 from 0,0 to 0,180
line west 31 from 0,0 to -180,0
ring rim 120 radius 190

thread sea #1f6f8b
  join rim[n] to rim[n + 24]

thread rust #b5361c
  join north[n] to east[31 - n]
  join east[n] to south[31 - n]
  join south[n] to west[31 - n]
  join west[n] to north[31 - n]
