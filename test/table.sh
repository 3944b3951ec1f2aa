#!/bin/sh
# --table has to give every margin of 3,000 regions within ten seconds.
set -e
awk 'BEGIN {
  print "region,population,minimum,present"
  for (i = 0; i < 3000; i++) printf "Region %d,%d,%d,10\n", i, 1 + i * i * 7919 % 600000007, i % 4
}' > census.csv

# The minimums take 4,500 seats, so at 4,510 nearly every quota is below its minimum.
for options in "--method remainders" "--method remainders --size 4510" "--method dean"; do
  timeout 10 "$PROGRAM" census.csv --table $options > table.csv
  test "$(grep -Ec ',[0-9]+,([0-9]+|all)$' table.csv)" = 3000
done

# The present seats take 30,000, so with them kept, nearly every region is at its minimum here.
for options in "--method remainders --size 30005" "--method dean --size 30005"; do
  timeout 10 "$PROGRAM" census.csv --table --keep-present $options > table.csv
  test "$(grep -Ec ',no,[0-9]+,[0-9]+,([0-9]+|all)$' table.csv)" = 3000
done
