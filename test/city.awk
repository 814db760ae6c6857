# Writes windows.csv, targets.csv and buildings.csv for a made-up city, in the current folder:
#
#   awk -v towers=5000 -v apartments=100000 -f map.awk -f city.awk
#
# Apartments come in random order, and each has a window on two sides of its tower.
BEGIN {
  for (t = 0; t < towers; t++) { draw_tower(t, 4, 0.7); write_tower(t) }

  for (a = 0; a < apartments; a++) {
    t = int(towers * random())
    z = 14 + (top[t] - 16) * random(); wall = int(4 * random())
    for (w = 0; w < 2; w++) {
      facing = (bearing[t] + 90 * (wall + w)) % 360; offset = (random() - 0.5) * side[t]
      printf "Apartment %d,%s,%.2f,%d\n", a, on_wall(t, facing, offset), z, facing > "windows.csv"
    }
  }

  write_one_box_sea()
  printf "Tower 0,%s,50,50,40,12,%d,Landmark view,50\n", center[0], top[0] > "targets.csv"
  write_fireworks()
}
