#!/bin/sh
# Runs the built program, $PROGRAM, with its C module on real files. It starts in an empty folder.
set -eu

mkdir client
cat > client/assets.csv <<END
asset,in_service,cost,final_value,life_months,method
lathe,2018-05-01,100.00,0.00,36,equal
END
echo 'asset,date,event,amount' > client/events.csv

"$PROGRAM" adopt client --periods yearly --year-end 12-31 --through 2019-12-31
"$PROGRAM" schedule client --csv > schedule
diff - schedule <<END
Asset,Period,Status,Opening,Added,Charge,Rounding,Catch-up,Disposed,Remaining
lathe,FY2018,closed,0.00,100.00,33.33,0.00,0.00,0.00,66.67
lathe,FY2019,closed,66.67,0.00,33.33,0.00,0.00,0.00,33.34
lathe,FY2020,open,33.34,0.00,33.33,0.01,0.00,0.00,0.00
END
