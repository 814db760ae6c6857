# What city.awk and coast.awk share. Give awk this file first, and then one of those.
#
# A city runs along a coast that's turned 40 degrees, in map-grid coordinates, and has `towers`
# towers. Each stands on a podium, and one in five is due on one of 96 dates. Everything is drawn
# from one seed, so adding or moving a call of random() makes a different city.
function random() { seed = seed * 16807 % 2147483647; return seed / 2147483647 }
function turned_x(across, along, angle) { return across * cos(angle) + along * sin(angle) }
function turned_y(across, along, angle) { return along * cos(angle) - across * sin(angle) }
function place(inland, along) {
  return sprintf("%.2f,%.2f", 490000 + turned_x(inland, along, coast),
    2780000 + turned_y(inland, along, coast))
}

# The greater `skew` is, the more towers are low. `aligned` is the share that face the coast.
function draw_tower(t, skew, aligned) {
  center[t] = place(100 + 130 * (t % rows) + 40 * random(), 130 * int(t / rows) + 40 * random())
  side[t] = 25 + int(25 * random()); top[t] = 20 + int(330 * random() ^ skew)
  bearing[t] = random() < aligned ? 40 : int(90 * random())
  due[t] = random() < 0.8 ? "" : sprintf("%d-%02d-28", 2027 + int(8 * random()), 1 + int(12 * random()))
}

function write_tower(t) {
  printf "Tower %d,%s,60,60,%d,0,12,%s\n", t, center[t], bearing[t], due[t] > "buildings.csv"
  printf "Tower %d,%s,%d,%d,%d,12,%d,%s\n", t, center[t], side[t], side[t], bearing[t], top[t],
    due[t] > "buildings.csv"
}

# Returns "x,y" for a window that's `offset` from the middle of one of a tower's walls.
function on_wall(t, facing, offset,    at) {
  split(center[t], at, ",")
  return sprintf("%.2f,%.2f", at[1] + turned_x(offset, side[t] / 2, facing * degree),
    at[2] + turned_y(offset, side[t] / 2, facing * degree))
}

function write_one_box_sea() {
  printf "Sea,%s,5000,%d,40,0,0,Sea view,20\n", place(-2500, span / 2), span > "targets.csv"
}

function write_fireworks(    show) {
  for (show = 1; show <= 3; show++) {
    printf "Fireworks %d,%s,600,600,40,150,800,Fireworks view,60\n", show,
      place(600 * show - 1200, span * show / 4) > "targets.csv"
  }
}

BEGIN {
  seed = 2027; degree = atan2(0, -1) / 180; coast = 40 * degree
  rows = int(sqrt(towers / 5)) + 1; span = 130 * towers / rows

  print "apartment,x,y,z,facing" > "windows.csv"
  print "target,x,y,width,depth,bearing,base,top,label,threshold" > "targets.csv"
  print "building,x,y,width,depth,bearing,base,top,completion" > "buildings.csv"
}
