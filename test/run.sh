#!/bin/sh
# Tests the output and exit codes of the built program, $PROGRAM. It runs in an empty folder.
set -eu

cat > gauges.csv <<END
id,kind,unit,min,max,accuracy,due
T-1,torque wrench,Nm,10,100,2,2027-01-06
END
cat > inspections.csv <<END
id,date,kind,unit,min,max,accuracy
Bolts,2027-01-14,torque wrench,Nm,60,90,3
END

plan() {
  "$PROGRAM" "$@" --from 2027-01-11 --turnaround 7 --shipment-charge 40 > out 2> err
}

plan gauges.csv inspections.csv
grep -qx 'Ship 2027-01-11, back 2027-01-18: 1 gauge, costing 40.00' out
grep -qx '2027-01-14  Bolts .* 1 away' out

code=0
plan missing.csv inspections.csv || code=$?
[ "$code" = 2 ]
[ ! -s out ]
grep -q 'missing.csv: no such file or folder' err

# Descriptor 4 is a pipe whose reader has gone.
mkfifo pipe
exec 3<> pipe 4> pipe 3<&-
code=0
"$PROGRAM" gauges.csv inspections.csv --from 2027-01-11 --turnaround 7 --shipment-charge 40 \
  >&4 2> err || code=$?
[ "$code" = 3 ]
grep -q 'the output is incomplete' err
