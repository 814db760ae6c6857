# Writes windows.csv, targets.csv and buildings.csv for a whole coastal city, in the current folder:
#
#   awk -v towers=5000 -v apartments=100000 -f coast.awk
#
# Each tower is 20 to 350 m tall and stands on a podium, and one in five is due on one of 96 dates.
# Apartments are listed tower by tower and floor by floor, and have one to six windows on one or two
# walls. They're dealt out evenly among the towers, unless `-v full=N` fills towers with N on every
# floor. No two floors share a plan. Most towers are low, unless `-v skew=1` makes all heights as
# likely. With `-v parts=N`, the sea is a wavy chain of N overlapping boxes. grades.csv always has
# three more grades for the sea, and one for the landmark.
function random() { seed = seed * 16807 % 2147483647; return seed / 2147483647 }
function turned_x(across, along, angle) { return across * cos(angle) + along * sin(angle) }
function turned_y(across, along, angle) { return along * cos(angle) - across * sin(angle) }
function place(inland, along) {
  return sprintf("%.2f,%.2f", 490000 + turned_x(inland, along, coast),
    2780000 + turned_y(inland, along, coast))
}

function plan_floor(t, flats,    at, flat, wall, is_corner, w, facing, offset) {
  split(center[t], at, ",")
  for (flat = 0; flat < flats; flat++) {
    windows[flat] = 1 + int(6 * random()); wall = int(4 * random()); is_corner = random() < 0.5
    for (w = 0; w < windows[flat]; w++) {
      facing = (bearing[t] + 90 * (wall + (is_corner && 2 * w >= windows[flat]))) % 360
      offset = (random() - 0.5) * (side[t] - 2)
      spot[flat, w] = sprintf("%.2f,%.2f", at[1] + turned_x(offset, side[t] / 2, facing * degree),
        at[2] + turned_y(offset, side[t] / 2, facing * degree))
      faces[flat, w] = facing
    }
  }
}

BEGIN {
  seed = 2027; degree = atan2(0, -1) / 180; coast = 40 * degree; if (!skew) skew = 4
  rows = int(sqrt(towers / 5)) + 1; span = 130 * towers / rows

  print "building,x,y,width,depth,bearing,base,top,completion" > "buildings.csv"
  for (t = 0; t < towers; t++) {
    center[t] = place(100 + 130 * (t % rows) + 40 * random(), 130 * int(t / rows) + 40 * random())
    side[t] = 25 + int(25 * random()); top[t] = 20 + int(330 * random() ^ skew)
    bearing[t] = random() < 0.5 ? 40 : int(90 * random())
    date = random() < 0.8 ? "" : sprintf("%d-%02d-28", 2027 + int(8 * random()), 1 + int(12 * random()))
    if (t == int(towers / 2) + 3) { landmark = t; top[t] = 350; date = "" }
    floors[t] = int((top[t] - 12) / 3.5); all_floors += floors[t]
    printf "Tower %d,%s,60,60,%d,0,12,%s\n", t, center[t], bearing[t], date > "buildings.csv"
    printf "Tower %d,%s,%d,%d,%d,12,%d,%s\n", t, center[t], side[t], side[t], bearing[t], top[t],
      date > "buildings.csv"
  }

  print "apartment,x,y,z,facing" > "windows.csv"
  for (n = 0; n < towers && made < apartments; n++) {
    t = full ? n * 1543 % towers : n
    floors_so_far += floors[t]
    count = full ? full * floors[t] : int(apartments * floors_so_far / all_floors) - made
    flats = int((count + floors[t] - 1) / floors[t])
    for (a = 0; a < count && made < apartments; a++) {
      flat = a % flats; floor = int(int(a / flats) * floors[t] / int((count + flats - 1) / flats))
      if (flat == 0) plan_floor(t, flats)
      for (w = 0; w < windows[flat]; w++) {
        printf "Tower %d flat %d%02d,%s,%.2f,%d\n", t, floor + 1, flat + 1, spot[flat, w],
          13.5 + 3.5 * floor, faces[flat, w] > "windows.csv"
      }
      made++
    }
  }

  print "target,x,y,width,depth,bearing,base,top,label,threshold" > "targets.csv"
  if (!parts) printf "Sea,%s,5000,%d,40,0,0,Sea view,20\n", place(-2500, span / 2), span > "targets.csv"
  for (part = 0; part < parts; part++) {
    printf "Sea,%s,5000,%d,%d,0,0,Sea view,20\n",
      place(-2800 + 300 * sin(part / 4), span * (part + 0.5) / parts), 1.5 * span / parts,
      40 + 10 * cos(part / 4) > "targets.csv"
  }
  printf "Tower %d,%s,%d,%d,%d,12,350,Landmark view,50\n", landmark, center[landmark],
    side[landmark], side[landmark], bearing[landmark] > "targets.csv"
  for (show = 1; show <= 3; show++) {
    printf "Fireworks %d,%s,600,600,40,150,800,Fireworks view,60\n", show,
      place(600 * show - 1200, span * show / 4) > "targets.csv"
  }

  print "target,label,threshold\nSea,Sea glimpse,2\nSea,Full sea view,60" > "grades.csv"
  printf "Tower %d,Landmark glimpse,10\nSea,Partial sea view,10\n", landmark > "grades.csv"
}
