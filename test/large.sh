#!/bin/sh
# Runs each command on 50,000 entries, which is some 25 times the size of the community's list.
set -eu

awk 'BEGIN {
  for (i = 0; i < 50000; i++) {
    id = sprintf("03000000%04x00000100000010010000", i)
    printf "%s,Pad %d,a:b0,b:b1,x:b2,y:b3,back:b6,guide:b8,start:b7,leftshoulder:b4,", id, i
    printf "rightshoulder:b5,dpup:h0.1,dpright:h0.2,dpdown:h0.4,dpleft:h0.8,leftx:a0,lefty:a1,"
    printf "rightx:a3,righty:a4~,lefttrigger:+a2,righttrigger:-a2,platform:Linux,\n"
    if (i % 10 == 0) print "-" id > "fixes"
    if (i % 10 == 1) print "+" id ",guide:b7" > "fixes"
    print "b0=1 h0=9 a4=" (i - 25000) > "samples"
  }
}' > community

"$PROGRAM" build community --swap a=b -o swapped
"$PROGRAM" build swapped --swap a=b | cmp - community

"$PROGRAM" build community fixes -o built 2> warnings
test "$(wc -l < built)" -eq 45000

code=0
"$PROGRAM" check community fixes > conflicts || code=$?
test "$code" -eq 1
test "$(wc -l < conflicts)" -eq 5000
cmp warnings conflicts

# One device's lines can displace each other any number of times.
awk 'BEGIN { for (i = 0; i < 50000; i++) print "xinput,Pad,a:b0,sdk>=:" i }' > conditions
"$PROGRAM" build community conditions -o displaced 2> warnings
test "$(grep -c 'which has other conditions' warnings)" -eq 49999

# One line can reach every entry, and each of 500 lines can reach its own.
sed 's/^03000000..../030000005e04/; s/0000010000001001/0000@00001001/' community |
  awk '{ sub("@", sprintf("%04x", NR)); print }' > vendor
echo '+vendor:045e,guide:b9' > aimed
awk -F, 'NR % 100 == 0 { print "-model:" $1 }' vendor >> aimed
awk -F, 'NR % 100 == 1 { print "for " $1 "\nswap a b" }' vendor > layout
"$PROGRAM" show vendor:045e vendor aimed --layout layout > shown
"$PROGRAM" build vendor aimed --layout layout | cmp - shown
test "$(wc -l < shown)" -eq 49500
test "$(grep -c ',guide:b9,' shown)" -eq 49500
test "$(grep -c ',b:b0,a:b1,' shown)" -eq 500

# Sorting keeps each line, whatever the order of the base. These vendors are out of order at first.
"$PROGRAM" build community --sort -o sorted
sort community > expected
sort sorted | cmp - expected
awk '{ print substr($0, 11, 2) substr($0, 9, 2) }' sorted | LC_ALL=C sort -c
sort -r community > reshuffled
"$PROGRAM" build reshuffled --sort | cmp - sorted
"$PROGRAM" build sorted --sort | cmp - sorted

# All of them can be revisions of one model, whose first stays first.
awk 'BEGIN {
  for (i = 49999; i >= 0; i--) {
    printf "030000005e0400008e020000%02x%02x0000,%d,\n", i % 256, int(i / 256), i
  }
}' > revisions
{ echo 49999; seq 0 49998; } > expected
"$PROGRAM" build revisions --sort | cut -d, -f2 | cmp - expected

# Each line can spell the platform in its own way. The first in byte order has the most capitals.
awk '{
  name = ""
  for (bit = 15; bit >= 0; bit--) name = name (int((50000 - NR) / 2 ^ bit) % 2 ? "x" : "X")
  print substr($0, 1, index($0, "Linux") - 1) name ","
}' community > spellings
sed 's/Linux/XXXXXXXXXXXXXXXX/' community > expected
"$PROGRAM" build spellings | cmp - expected

# Each correction can have its own mistyped platform.
awk -F, '{ print "+" $1 ",a:b5,platform:Linux" NR }' community > mistyped
"$PROGRAM" build community mistyped -p Linux --skip-invalid 2> warnings | cmp - community
test "$(grep -c "isn't a platform" warnings)" -eq 50000

last=03000000c34f00000100000099090000
"$PROGRAM" explain $last community fixes > explained
grep -q 'receives Pad 49999: a match that ignores the revision' explained

"$PROGRAM" translate $last built < samples > translated
test "$(tail -n 1 translated)" = 'b0=1 h0=9 a4=24999 -> a=1 dpup=1 dpleft=1 righty=-24999'
