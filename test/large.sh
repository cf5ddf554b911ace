#!/bin/sh
# Takes 5,000 assets with 20 years of monthly periods through every command, and checks the printed
# figures by adding them up again.
set -eu

mkdir client
awk 'BEGIN {
  print "asset,in_service,cost,final_value,life_months,method,rate" > "client/assets.csv"
  print "asset,date,event,amount,life_months,share" > "client/events.csv"
  for (n = 1; n <= 5000; n++) {
    year = 2000 + n % 20
    printf "A%d,%d-%02d-15,%d.%02d,%d,%d,%s\n", n, year, n % 12 + 1, 500 + n * 37, n % 100, n % 400,
      12 + n % 229, (n % 2 ? "equal," : "declining,27.5%") > "client/assets.csv"
    printf "A%d,%d-03-01,improvement,%d.07,,\n", n, year + 1, n > "client/events.csv"
    printf "A%d,%d-06-01,revised_life,,%d,\n", n, year + 2, 30 + n % 211 > "client/events.csv"
    printf "A%d,%d-09-01,disposal,,,1 of %d\n", n, year + 3, 1 + n % 7 > "client/events.csv"
  }
}'

closed_lines() { "$PROGRAM" schedule client --by period --csv | tr -d '"' | awk -F, -v last="$1" '$2 <= last'; }

"$PROGRAM" adopt client --periods monthly --year-end 12-31 --through 2015-12-31
closed_lines 2015-12-31 > adopted
test -s adopted
"$PROGRAM" compare client --csv | tr -d '"' | awk -F, '$3 == "closed" && $6 != 0 { print; exit 1 }'
"$PROGRAM" adjustments client | tail -n 1
"$PROGRAM" close client --through 2020-12-31 --accept | tail -n 1
test "$("$PROGRAM" adjustments client)" = "No adjustments are needed."
closed_lines 2015-12-31 | cmp - adopted

# In cents, each line opens where the last one ended and adds up, and no ordinary charge is negative.
"$PROGRAM" schedule client --by period --csv | tr -d '".' | awk -F, 'NR > 1 {
  if ($4 != left[$1] + 0 || $4 + $5 != $6 + $7 + $8 + $9 + $10 || $6 < 0) { print; exit 1 }
  left[$1] = $10
  cost += $5
} END { printf "%.0f\n", cost }' > printed_cost
tr -d . < client/assets.csv | awk -F, 'NR > 1 { cost += $3 } END { printf "%.0f\n", cost }' > bought
tr -d . < client/events.csv | awk -F, 'NR > 1 { cost += $4 } END { printf "%.0f\n", cost }' > improved
test "$(cat printed_cost)" = "$(($(cat bought) + $(cat improved)))"
