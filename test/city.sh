# The large city of the other scripts, which read this file with `.`.

# Writes routes.csv and streets.csv for 25,000 streets. Routes are named G0, G1 and so on, and take
# the weekdays in turn. Each argument is one of these settings, as NAME=VALUE:
#   routes          how many routes there are for each kind of waste
#   reach           how many of the routes after it each one is near
#   min_kg, max_kg  the range of the streets' weekly weights
#   marked          how many streets have priority, from the end. Without it, there's no such column
#   recycling       1 to give each street recycling too, on routes R0, R1 and so on
write_city() {
  awk 'END {
    split("Mon Tue Wed Thu Fri", days)
    split("garbage recycling", kinds)
    split("G R", letters)
    print "route,waste,days,near,alternate_week" > "routes.csv"
    print "street,route,kg_per_week" (marked ? ",priority" : "") > "streets.csv"
    for (k = 1; k <= 1 + recycling; k++) {
      for (r = 0; r < routes; r++) {
        near = ""
        for (step = 1; step <= reach; step++) near = near " " letters[k] (r + step) % routes
        print letters[k] r "," kinds[k] "," days[r % 5 + 1] "," near "," > "routes.csv"
      }
      for (s = 0; s < 25000; s++) {
        kg = min_kg + s % (max_kg - min_kg + 1)
        mark = marked ? (s < 25000 - marked ? "," : ",yes") : ""
        print "Street " s "," letters[k] s % routes "," kg mark > "streets.csv"
      }
    }
  }' reach=0 "$@" /dev/null
}

# `trucks_on Thu 9000` prints a truck of 9,000 kg for each of Thursday's routes, named after it.
trucks_on() {
  awk -F, -v day="$1" -v kg="$2" '$3 == day { print "truck", $1, $2, kg, $1 }' routes.csv
}

# `spares 9000` prints ten spares of 9,000 kg, named s0 to s9.
spares() {
  for n in 0 1 2 3 4 5 6 7 8 9; do echo "spare s$n garbage $1"; done
}
