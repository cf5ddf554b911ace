#!/bin/sh
# Takes 5,000 assets with 20 years of monthly periods through every command, and checks the printed
# figures by adding them up again.
set -eu

mkdir client
awk 'BEGIN {
  print "asset,in_service,cost,final_value,life_months,method,rate,class" > "client/assets.csv"
  print "asset,date,event,amount,life_months,share,proceeds" > "client/events.csv"
  for (n = 1; n <= 5000; n++) {
    year = 2000 + n % 20
    printf "A%d,%d-%02d-15,%d.%02d,%d,%d,%s,C%d\n", n, year, n % 12 + 1, 500 + n * 37, n % 100, n % 400,
      12 + n % 229, (n % 2 ? "equal," : "declining,27.5%"), n % 50 > "client/assets.csv"
    printf "A%d,%d-03-01,improvement,%d.07,,,\n", n, year + 1, n > "client/events.csv"
    printf "A%d,%d-03-01,revised_final_value,%d,,,\n", n, year + 1, n % 400 + n / 2 > "client/events.csv"
    printf "A%d,%d-12-31,revised_final_value,%d,,,\n", n, year + 2, n % 400 / 2 > "client/events.csv"
    printf "A%d,%d-06-01,revised_life,,%d,,\n", n, year + 2, 30 + n % 211 > "client/events.csv"
    printf "A%d,%d-09-01,disposal,,,1 of %d,%d\n", n, year + 3, 1 + n % 7, n > "client/events.csv"
  }
}'

closed_lines() { "$PROGRAM" schedule client --by period --csv | tr -d '"' | awk -F, -v last="$1" '$2 <= last'; }

"$PROGRAM" adopt client --periods monthly --year-end 12-31 --through 2015-12-31
closed_lines 2015-12-31 > adopted
test -s adopted
"$PROGRAM" compare client --csv | tr -d '"' | awk -F, '$3 == "closed" && $6 != 0 { print; exit 1 }'
"$PROGRAM" adjustments client | tail -n 1
"$PROGRAM" close client --through 2020-12-31 --accept | tail -n 1
test "$("$PROGRAM" adjustments client)" = "No adjustments are needed."
closed_lines 2015-12-31 | cmp - adopted

# In cents, each line opens where the last one ended and adds up, and no ordinary charge is negative.
"$PROGRAM" schedule client --by period --csv | tr -d '".' | awk -F, 'NR > 1 {
  if ($4 != left[$1] + 0 || $4 + $5 != $6 + $7 + $8 + $9 + $10 || $6 < 0) { print; exit 1 }
  left[$1] = $10
  cost += $5
} END { printf "%.0f\n", cost }' > printed_cost
tr -d . < client/assets.csv | awk -F, 'NR > 1 { cost += $3 } END { printf "%.0f\n", cost }' > bought
tr -d . < client/events.csv | awk -F, '$3 == "improvement" { cost += $4 } END { printf "%.0f\n", cost }' > improved
test "$(cat printed_cost)" = "$(($(cat bought) + $(cat improved)))"

# Moving classes and correcting proceeds leaves the closed journals and balances alone.
journal() { "$PROGRAM" journal client --from 2016-01-01 --through "$1" --csv | tr -d '".'; }
balances() { "$PROGRAM" balances client --through "$1" --csv | tr -d '".'; }
{ journal 2020-12-31; balances 2020-12-31; } > posted
sed 's/,C1/,C2/' client/assets.csv > edited && mv edited client/assets.csv
sed 's/ of 3,/ of 3,1/' client/events.csv > edited && mv edited client/events.csv
{ journal 2020-12-31; balances 2020-12-31; } | cmp - posted

# Each entry balances, and the whole journal takes each class from its first balances to its last.
balances 2015-12-31 > first
journal 9999-12-31 > entries 2> warning
test "$(cat warning)" = "handover: the period ending 2021-01-31 is still open, so this journal may change: close before posting"
balances 9999-12-31 > last
grep -q '^2021-01-31,transfer,' entries
awk -F, 'FNR == 1 { next }
  FILENAME != "entries" {
    sign = FILENAME == "first" ? 1 : -1
    gap[$1, "Cost"] += sign * $2
    gap[$1, "Accumulated depreciation"] -= sign * $3
    next
  }
  { gap[$1, $2] += $5 - $6 }
  $4 == "Cost" || $4 == "Accumulated depreciation" { gap[$3, $4] += $5 - $6 }
  END { for (key in gap) if (gap[key] != 0) { print key; exit 1 } }' first entries last
