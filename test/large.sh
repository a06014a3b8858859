#!/bin/sh
# Solves rigs far larger than any whiteboard, whose numbers outgrow every machine type.
set -e

# A block and tackle with 500 perfect pulleys, and the rope's end tied to the load.
awk 'BEGIN {
  print "anchor top at 10 m\nload crate 501 kg at 0 m\nhauler crew at 12 m"
  for (i = 1; i <= 500; i++) {
    print "pulley p" i " 100% on " (i % 2 ? "top" : "crate")
    way = way ", p" i
  }
  print "rope fall: crate" way ", crew"
}' > tackle.rig
"$PROGRAM" tackle.rig > out
grep -Eq '^Real +501:1 +1 kgf$' out
grep -q '10 m of lift and 5010 m of rope' out

# 50 Z-rigs, each pulling on the last. Each has an advantage of 3, or 7/4 with pulleys of 50%.
awk 'BEGIN {
  print "anchor top at 100 m\nload crate 100 kg at 0 m\nhauler crew at 101 m"
  for (i = 1; i <= 50; i++) {
    print "grip g" i " at " i " m\npulley a" i " 50% on top\npulley b" i " 50% on g" i
    way = way ", g" i ", a" i ", b" i
  }
  print "rope main: crate" way ", crew"
}' > compound.rig
"$PROGRAM" --exact compound.rig > out
grep -Eq '^Ideal +717897987691852588770249:1 ' out
grep -Eq '^Real +1798465042647412146620280340569649349251249/1267650600228229401496703205376:1 ' out
grep -q '^b50 (on g50) meets a50 (on top) at 100 m' out

# 1,000 anchors at 5 m, each with a slack rope from the load, and one more that visits them all.
awk 'BEGIN {
  print "load crate 100 kg at 0 m\nhauler crew at 12 m\nrope main: crate, crew"
  for (i = 1; i <= 1000; i++) {
    print "anchor a" i " at 5 m\nslack s" i ": crate, a" i
    way = way ", a" i ", crate"
  }
  print "slack long: crate" way
}' > slack.rig
"$PROGRAM" slack.rig > out
test "$(grep -c '^crate meets a[0-9]* at 5 m\.$' out)" = 1000
test "$(grep -c '^Not drawn: ' out)" = 1001
test "$(grep -Ec '^a[0-9]+ +slack$' out)" = 1000
grep -q '5 m of lift and 5 m of rope' out

# The block and tackle again, held at its last pulley on the anchor.
printf 'capture fall: p498, p499\nraise 30 m\n' >> tackle.rig
"$PROGRAM" --exact tackle.rig > out
grep -q 'the capture on top holds 501/499 kgf\.$' out
grep -Eq '^10 m +1 +0 +10 m +5010 m$' out

# The 50 Z-rigs again. Each haul lifts 50/3^49 m, so 1,000 of them get nowhere.
printf 'capture main: g1, a1\nraise 1 m\n' >> compound.rig
"$PROGRAM" --exact compound.rig > out
grep -Eq '^50000/239299329230617529590083 m +1000 +999 +50/239299329230617529590083 m +150000 m$' out
grep -q 'since counting stops at 1000 hauls\.$' out

# A grip comes down to meet the load 500 times as fast as that rises. So each haul lifts 500/501 of
# the last one's lift, and the exact heights run to thousands of digits.
awk 'BEGIN {
  print "anchor top at 20 m\nload crate 500 kg at 0 m\ngrip grab at 10 m\nhauler crew at -1 m"
  for (i = 1; i <= 500; i++) {
    print "pulley p" i " 100% on " (i % 2 ? "crate" : "top")
    way = way ", p" i
  }
  print "rope fall: top" way ", grab, crew\nslack tag: crate, grab"
  print "capture fall: p499, p500\nraise 10 m"
}' > dwindling.rig
"$PROGRAM" dwindling.rig > out
grep -Eq '^8\.64 m +1000 +999 +0\.0027 m +4321\.97 m$' out

# The same with a gap, which keeps the load's 250 pulleys from the anchor's. The grab meets the load
# first, until the 806th haul brings the pulleys to the gap. No reset can part them.
printf 'gap 12 m\n' >> dwindling.rig
"$PROGRAM" dwindling.rig > out
grep -Eq '^ 8 m +806 +805 +0\.0021 m +4000 m$' out

# The 50 Z-rigs with a gap that halves each haul, and then with one that's too wide for 11 of them.
{ cat compound.rig; echo 'gap 25 m'; } | "$PROGRAM" --exact - > out
grep -q '^b50 (on g50) stops at 75 m, 25 m below a50 (on top)\.$' out
grep -Eq '^25000/239299329230617529590083 m +1000 +999 +25/239299329230617529590083 m +75000 m$' out
code=0
{ cat compound.rig; echo 'gap 60 m'; } | "$PROGRAM" - > out 2> err || code=$?
test "$code" = 1
grep -Eq 'nearer: (g4[0-9] and top, ){10}g50 and top\.$' err
