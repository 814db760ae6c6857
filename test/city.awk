# Writes windows.csv, targets.csv and buildings.csv for a made-up city, in the current folder:
#
#   awk -v towers=5000 -v apartments=100000 -f city.awk
#
# It runs along a coast that's turned 40 degrees, in map-grid coordinates. Each tower has a podium,
# one in five isn't finished yet, and each apartment has a window on two sides of its tower.
function random() { seed = seed * 16807 % 2147483647; return seed / 2147483647 }
function turned_x(across, along, angle) { return across * cos(angle) + along * sin(angle) }
function turned_y(across, along, angle) { return along * cos(angle) - across * sin(angle) }
function place(inland, along) {
  return sprintf("%.2f,%.2f", 490000 + turned_x(inland, along, coast),
    2780000 + turned_y(inland, along, coast))
}

BEGIN {
  seed = 2027; degree = atan2(0, -1) / 180; coast = 40 * degree
  rows = int(sqrt(towers / 5)) + 1; span = 130 * towers / rows

  print "building,x,y,width,depth,bearing,base,top,completion" > "buildings.csv"
  for (t = 0; t < towers; t++) {
    center[t] = place(100 + 130 * (t % rows) + 40 * random(), 130 * int(t / rows) + 40 * random())
    side[t] = 25 + int(25 * random()); top[t] = 20 + int(330 * random() ^ 4)
    bearing[t] = random() < 0.7 ? 40 : int(90 * random())
    date = random() < 0.8 ? "" : sprintf("%d-%02d-28", 2027 + int(8 * random()), 1 + int(12 * random()))
    printf "Tower %d,%s,60,60,%d,0,12,%s\n", t, center[t], bearing[t], date > "buildings.csv"
    printf "Tower %d,%s,%d,%d,%d,12,%d,%s\n", t, center[t], side[t], side[t], bearing[t], top[t],
      date > "buildings.csv"
  }

  print "apartment,x,y,z,facing" > "windows.csv"
  for (a = 0; a < apartments; a++) {
    t = int(towers * random()); split(center[t], at, ",")
    z = 14 + (top[t] - 16) * random(); wall = int(4 * random())
    for (w = 0; w < 2; w++) {
      facing = (bearing[t] + 90 * (wall + w)) % 360; offset = (random() - 0.5) * side[t]
      printf "Apartment %d,%.2f,%.2f,%.2f,%d\n", a,
        at[1] + turned_x(offset, side[t] / 2, facing * degree),
        at[2] + turned_y(offset, side[t] / 2, facing * degree), z, facing > "windows.csv"
    }
  }

  print "target,x,y,width,depth,bearing,base,top,label,threshold" > "targets.csv"
  printf "Sea,%s,5000,%d,40,0,0,Sea view,20\n", place(-2500, span / 2), span > "targets.csv"
  printf "Tower 0,%s,50,50,40,12,%d,Landmark view,50\n", center[0], top[0] > "targets.csv"
  for (show = 1; show <= 3; show++) {
    printf "Fireworks %d,%s,600,600,40,150,800,Fireworks view,60\n", show,
      place(600 * show - 1200, span * show / 4) > "targets.csv"
  }
}
