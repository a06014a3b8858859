#!/bin/sh
# Solves rigs far larger than any whiteboard, whose numbers outgrow every machine type.
set -e

# A block and tackle with 500 perfect pulleys, and the rope's end tied to the load.
awk 'BEGIN {
  print "anchor top at 10 m\nload crate 501 kg at 0 m\nhauler crew at 12 m"
  for (i = 1; i <= 500; i++) {
    print "pulley p" i " 100% on " (i % 2 ? "top" : "crate")
    way = way ", p" i
  }
  print "rope fall: crate" way ", crew"
}' > tackle.rig
"$PROGRAM" tackle.rig > out
grep -Eq '^Real +501:1 +1 kgf$' out
grep -q '10 m of lift and 5010 m of rope' out

# 50 Z-rigs, each pulling on the last. Each has an advantage of 3, or 7/4 with pulleys of 50%.
awk 'BEGIN {
  print "anchor top at 100 m\nload crate 100 kg at 0 m\nhauler crew at 101 m"
  for (i = 1; i <= 50; i++) {
    print "grip g" i " at " i " m\npulley a" i " 50% on top\npulley b" i " 50% on g" i
    way = way ", g" i ", a" i ", b" i
  }
  print "rope main: crate" way ", crew"
}' > compound.rig
"$PROGRAM" --exact compound.rig > out
grep -Eq '^Ideal +717897987691852588770249:1 ' out
grep -Eq '^Real +1798465042647412146620280340569649349251249/1267650600228229401496703205376:1 ' out
grep -q '^b50 (on g50) meets a50 (on top) at 100 m' out

# 1,000 anchors at 5 m, each with a slack rope from the load, and one more that visits them all.
awk 'BEGIN {
  print "load crate 100 kg at 0 m\nhauler crew at 12 m\nrope main: crate, crew"
  for (i = 1; i <= 1000; i++) {
    print "anchor a" i " at 5 m\nslack s" i ": crate, a" i
    way = way ", a" i ", crate"
  }
  print "slack long: crate" way
}' > slack.rig
"$PROGRAM" slack.rig > out
test "$(grep -c '^crate meets a[0-9]* at 5 m\.$' out)" = 1000
test "$(grep -c '^Not drawn: ' out)" = 1001
test "$(grep -Ec '^a[0-9]+ +slack$' out)" = 1000
grep -q '5 m of lift and 5 m of rope' out

# The block and tackle again, held at its last pulley on the anchor.
printf 'capture fall: p498, p499\nraise 30 m\n' >> tackle.rig
"$PROGRAM" --exact tackle.rig > out
grep -q 'the capture on top holds 501/499 kgf\.$' out
grep -Eq '^10 m +1 +0 +10 m +5010 m$' out

# The 50 Z-rigs again. Each haul would lift 50/3^49 m, so only the first counts.
printf 'capture main: g1, a1\nraise 1 m\n' >> compound.rig
"$PROGRAM" --exact compound.rig > out
grep -Eq '^50/239299329230617529590083 m +1 +0 +50/239299329230617529590083 m +150 m$' out
grep -q 'since the next haul would lift less than a$' out

# 30 Z-rigs, with so far to go that each haul lifts 10^12/3^29 m, which is over a centimeter.
awk 'BEGIN {
  print "anchor top at 1000000000030 m\nload crate 100 kg at -100 m\nhauler crew at 1000000000031 m"
  for (i = 1; i <= 30; i++) {
    print "grip g" i " at " i " m\npulley a" i " 50% on top\npulley b" i " 50% on g" i
    way = way ", g" i ", a" i ", b" i
  }
  print "rope main: crate" way ", crew\ncapture main: g1, a1\nraise 100 m"
}' > tall.rig
"$PROGRAM" --exact tall.rig > out
grep -Eq '^1000000000000000/68630377364883 m +1000 +999 +1000000000000/68630377364883 m +3000000000000000 m$' out
grep -q 'since counting stops at 1000 hauls\.$' out

# A grip comes down to meet the load 500 times as fast as that rises. So each haul lifts 500/501 of
# the last one's lift, and the exact heights run to thousands of digits.
awk 'BEGIN {
  print "anchor top at 200 m\nload crate 500 kg at 0 m\ngrip grab at 100 m\nhauler crew at -1 m"
  for (i = 1; i <= 500; i++) {
    print "pulley p" i " 100% on " (i % 2 ? "crate" : "top")
    way = way ", p" i
  }
  print "rope fall: top" way ", grab, crew\nslack tag: crate, grab"
  print "capture fall: p499, p500\nraise 100 m"
}' > dwindling.rig
"$PROGRAM" dwindling.rig > out
grep -Eq '^86\.44 m +1000 +999 +0\.027 m +43219\.71 m$' out

# With the grab at 10 m, the 347th haul would lift less than a centimeter.
sed 's/grab at 100 m/grab at 10 m/' dwindling.rig | "$PROGRAM" - > out
grep -Eq '^4\.99 m +346 +345 +0\.010 m +2495\.40 m$' out

# At 100 m again, with a gap that keeps the load's 250 pulleys from the anchor's. The grab meets the
# load first, until the 806th haul brings the pulleys to the gap. No reset can part them.
printf 'gap 120 m\n' >> dwindling.rig
"$PROGRAM" dwindling.rig > out
grep -Eq '^80 m +806 +805 +0\.021 m +40000 m$' out

# The 30 Z-rigs with a gap that takes a tenth off each haul.
{ cat tall.rig; echo 'gap 100000000000 m'; } | "$PROGRAM" --exact - > out
grep -Eq '^100000000000000/7625597484987 m +1000 +999 +100000000000/7625597484987 m +2700000000000000 m$' out

# The 50 Z-rigs with a gap that halves the haul, and then with one that's too wide for 11 of them.
{ cat compound.rig; echo 'gap 25 m'; } | "$PROGRAM" --exact - > out
grep -q '^b50 (on g50) stops at 75 m, 25 m below a50 (on top)\.$' out
grep -Eq '^25/239299329230617529590083 m +1 +0 +25/239299329230617529590083 m +75 m$' out
code=0
{ cat compound.rig; echo 'gap 60 m'; } | "$PROGRAM" - > out 2> err || code=$?
test "$code" = 1
grep -Eq 'nearer: (g4[0-9] and top, ){10}g50 and top\.$' err
