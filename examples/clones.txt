# alpha is full. Each web volume has only 10 blocks to itself, so moving one frees almost nothing.
node alpha 1000
  volume web-1 1-50 101-300 1001-1010
  volume web-2 1-50 101-300 1011-1020
  volume web-3 1-50 101-300 1021-1030
  volume db-1  1-50 2001-2500 3001-3060
  volume db-2  1-50 2001-2500 3061-3120

# beta has more room than gamma, but gamma already has half of the web image.
node beta 1000
  volume logs 4001-4200

node gamma 1000
  volume staging 101-200 5001-5300
