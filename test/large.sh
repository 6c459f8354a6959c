#!/bin/sh
# Runs the built program on 50,000 images in three channels, far more than one student takes.
set -eu

# Images are a second apart. With "jumpy", the lamp's counter goes back at every other one. With
# "falling", it goes back at each of the first half, and the rest are higher and have only a date.
write_records() {
  awk -v counter="$1" 'BEGIN {
    print "image,group,channel,time,exposure,gain,lamp_hours"
    for (i = 0; i < 50000; i++) {
      time = sprintf("2026-03-02 %02d:%02d:%02d", i / 3600, i / 60 % 60, i % 60)
      hours = counter == "jumpy" ? i % 2 : int(i / 100)
      if (counter == "falling") hours = i < 25000 ? 25000 - i : 30000
      if (counter == "falling" && i >= 25000) time = "2026-03-03"
      for (c = 0; c < 3; c++) print "i" i ",g" i % 4 ",c" c "," time ",200," i % 3 "," hours
    }
  }' > records.csv
}

# Checks the exit code, and that the listing has one row for each image and channel.
check() {
  code=0
  "$PROGRAM" records.csv --groups records.csv --log log.csv --csv > listing.csv || code=$?
  [ "$code" = "$1" ]
  [ "$(wc -l < listing.csv)" -eq 150001 ]
  [ "$(cut -d, -f1,2 listing.csv | sort -u | wc -l)" -eq 150001 ]
}

echo 'date,event' > log.csv

write_records steady
check 0
"$PROGRAM" records.csv --groups records.csv --log log.csv > report
grep -q 'c2: no warnings' report

# With --only-mine, a groups file that names 1,000 of them leaves the rest out.
head -n 3001 records.csv > mine.csv
"$PROGRAM" records.csv --groups mine.csv --log log.csv --only-mine > report
[ "$(tail -n 1 report)" = "  Left out: 49,000 images that the groups file doesn't name" ]
"$PROGRAM" records.csv --groups mine.csv --log log.csv --only-mine --csv > listing.csv
[ "$(wc -l < listing.csv)" -eq 3001 ]

# A spreadsheet's copy of every record changes nothing.
"$PROGRAM" records.csv --groups records.csv --log log.csv > report
sed '2,$ { s/,/;/g; s/ 0/ /; s/$/,0/; }; 1 s/,/;/g' records.csv > copy.csv
"$PROGRAM" records.csv copy.csv --groups records.csv --log log.csv > report_with_copy
cmp report report_with_copy

write_records jumpy
check 1

write_records falling
check 1

# With --tolerance, 100,000 images whose three settings are all noise, so that hardly two are alike.
awk 'BEGIN {
  print "image,group,channel,date,a,b,c,lamp_hours"
  for (i = 0; i < 100000; i++) {
    printf "i%d,g%d,GFP,2026-03-02,%.15f,%.15f,%.15f,%d\n", i, i % 4, 5 + rand(), 5 + rand(), \
      5 + rand(), i / 1000
  }
}' > records.csv

for amount in 0 0.00001 0.5%; do
  code=0
  timeout 60 "$PROGRAM" records.csv --groups records.csv --log log.csv --tolerance a=2 \
    --tolerance b=$amount --tolerance c=$amount > report || code=$?
  [ "$code" = 1 ]
  [ "$(awk '/^    [0-9]+ images? of / { sum += $1 } END { print sum }' report)" -eq 100000 ]
done
