# Writes windows.csv, targets.csv and buildings.csv for a whole coastal city, in the current folder:
#
#   awk -v towers=5000 -v apartments=100000 -f map.awk -f coast.awk
#
# Towers are 20 to 350 m tall, and most are low, unless `-v skew=1` makes all heights as likely.
# Apartments are listed tower by tower and floor by floor, and have one to six windows on one or two
# walls. They're dealt out evenly among the towers, unless `-v full=N` fills towers with N on every
# floor. No two floors share a plan. With `-v parts=N`, the sea is a wavy chain of N overlapping
# boxes. grades.csv always has three more grades for the sea, and one for the landmark.
function plan_floor(t, flats,    flat, wall, is_corner, w, facing, offset) {
  for (flat = 0; flat < flats; flat++) {
    windows[flat] = 1 + int(6 * random()); wall = int(4 * random()); is_corner = random() < 0.5
    for (w = 0; w < windows[flat]; w++) {
      facing = (bearing[t] + 90 * (wall + (is_corner && 2 * w >= windows[flat]))) % 360
      offset = (random() - 0.5) * (side[t] - 2)
      spot[flat, w] = on_wall(t, facing, offset)
      faces[flat, w] = facing
    }
  }
}

BEGIN {
  if (!skew) skew = 4
  for (t = 0; t < towers; t++) {
    draw_tower(t, skew, 0.5)
    if (t == int(towers / 2) + 3) { landmark = t; top[t] = 350; due[t] = "" }
    floors[t] = int((top[t] - 12) / 3.5); all_floors += floors[t]
    write_tower(t)
  }

  for (n = 0; n < towers && made < apartments; n++) {
    t = full ? n * 1543 % towers : n
    floors_so_far += floors[t]
    count = full ? full * floors[t] : int(apartments * floors_so_far / all_floors) - made
    flats = int((count + floors[t] - 1) / floors[t])
    for (a = 0; a < count && made < apartments; a++) {
      flat = a % flats; floor = int(int(a / flats) * floors[t] / int((count + flats - 1) / flats))
      if (flat == 0) plan_floor(t, flats)
      for (w = 0; w < windows[flat]; w++) {
        printf "Tower %d flat %d%02d,%s,%.2f,%d\n", t, floor + 1, flat + 1, spot[flat, w],
          13.5 + 3.5 * floor, faces[flat, w] > "windows.csv"
      }
      made++
    }
  }

  if (!parts) write_one_box_sea()
  for (part = 0; part < parts; part++) {
    printf "Sea,%s,5000,%d,%d,0,0,Sea view,20\n",
      place(-2800 + 300 * sin(part / 4), span * (part + 0.5) / parts), 1.5 * span / parts,
      40 + 10 * cos(part / 4) > "targets.csv"
  }
  printf "Tower %d,%s,%d,%d,%d,12,350,Landmark view,50\n", landmark, center[landmark],
    side[landmark], side[landmark], bearing[landmark] > "targets.csv"
  write_fireworks()

  print "target,label,threshold\nSea,Sea glimpse,2\nSea,Full sea view,60" > "grades.csv"
  printf "Tower %d,Landmark glimpse,10\nSea,Partial sea view,10\n", landmark > "grades.csv"
}
