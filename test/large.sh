#!/bin/sh
# Solves rigs far larger than any whiteboard, whose numbers outgrow every machine type. Each check
# pipes its own rig to the program, so none depends on another.
set -e

# A block and tackle with 500 perfect pulleys, and the rope's end tied to the load.
tackle() {
  awk 'BEGIN {
    print "anchor top at 10 m\nload crate 501 kg at 0 m\nhauler crew at 12 m"
    for (i = 1; i <= 500; i++) {
      print "pulley p" i " 100% on " (i % 2 ? "top" : "crate")
      way = way ", p" i
    }
    print "rope fall: crate" way ", crew"
  }'
}

# z_rigs COUNT LOAD ANCHOR: that many Z-rigs, each pulling on the last, with the load and the anchor
# at those heights. Each has an advantage of 3, or 7/4 with its pulleys of 50%.
z_rigs() {
  printf 'anchor top at %s m\nload crate 100 kg at %s m\nhauler crew at %s m\n' "$3" "$2" $(($3 + 1))
  awk -v count="$1" 'BEGIN {
    for (i = 1; i <= count; i++) {
      print "grip g" i " at " i " m\npulley a" i " 50% on top\npulley b" i " 50% on g" i
      way = way ", g" i ", a" i ", b" i
    }
    print "rope main: crate" way ", crew"
  }'
}

# 1,000 anchors at 5 m, each with a slack rope from the load, and one more that visits them all.
slack_ropes() {
  awk 'BEGIN {
    print "load crate 100 kg at 0 m\nhauler crew at 12 m\nrope main: crate, crew"
    for (i = 1; i <= 1000; i++) {
      print "anchor a" i " at 5 m\nslack s" i ": crate, a" i
      way = way ", a" i ", crate"
    }
    print "slack long: crate" way
  }'
}

# dwindling GRAB: a grip at that height comes down to meet the load, 500 times as fast as that
# rises. So each haul lifts 500/501 of the last one's lift, and the exact heights run to thousands
# of digits.
dwindling() {
  awk -v grab="$1" 'BEGIN {
    print "anchor top at 200 m\nload crate 500 kg at 0 m\ngrip grab at " grab " m\nhauler crew at -1 m"
    for (i = 1; i <= 500; i++) {
      print "pulley p" i " 100% on " (i % 2 ? "crate" : "top")
      way = way ", p" i
    }
    print "rope fall: top" way ", grab, crew\nslack tag: crate, grab\ncapture fall: p499, p500"
  }'
}

# Passes a rig on, with these lines after it.
with() {
  cat
  printf '%s\n' "$@"
}

tackle | "$PROGRAM" - > out
grep -Eq '^Real +501:1 +1 kgf$' out
grep -q '10 m of lift and 5010 m of rope' out

# The tackle is held at its last pulley on the anchor.
tackle | with 'capture fall: p498, p499' 'raise 30 m' | "$PROGRAM" --exact - > out
grep -q 'the capture on top holds 501/499 kgf\.$' out
grep -Eq '^10 m +1 +0 +10 m +5010 m$' out

slack_ropes | "$PROGRAM" - > out
test "$(grep -c '^crate meets a[0-9]* at 5 m\.$' out)" = 1000
test "$(grep -c '^Not drawn: ' out)" = 1001
test "$(grep -Ec '^a[0-9]+ +slack$' out)" = 1000
grep -q '5 m of lift and 5 m of rope' out

z_rigs 50 0 100 | "$PROGRAM" --exact - > out
grep -Eq '^Ideal +717897987691852588770249:1 ' out
grep -Eq '^Real +1798465042647412146620280340569649349251249/1267650600228229401496703205376:1 ' out
grep -q '^b50 (on g50) meets a50 (on top) at 100 m' out

# Each haul would lift 50/3^49 m, so only the first counts.
z_rigs 50 0 100 | with 'capture main: g1, a1' 'raise 1 m' | "$PROGRAM" --exact - > out
grep -Eq '^50/239299329230617529590083 m +1 +0 +50/239299329230617529590083 m +150 m$' out
grep -q 'since the next haul would lift less than a$' out

# This gap halves the haul.
z_rigs 50 0 100 | with 'capture main: g1, a1' 'raise 1 m' 'gap 25 m' | "$PROGRAM" --exact - > out
grep -q '^b50 (on g50) stops at 75 m, 25 m below a50 (on top)\.$' out
grep -Eq '^25/239299329230617529590083 m +1 +0 +25/239299329230617529590083 m +75 m$' out

# This one is too wide for 11 of the Z-rigs.
code=0
z_rigs 50 0 100 | with 'capture main: g1, a1' 'raise 1 m' 'gap 60 m' |
  "$PROGRAM" - > out 2> err || code=$?
test "$code" = 1
grep -Eq 'nearer: (g4[0-9] and top, ){10}g50 and top\.$' err

# The anchor is so far up that each haul lifts 10^12/3^29 m, which is over a centimeter.
z_rigs 30 -100 1000000000030 | with 'capture main: g1, a1' 'raise 100 m' |
  "$PROGRAM" --exact - > out
grep -Eq '^1000000000000000/68630377364883 m +1000 +999 +1000000000000/68630377364883 m +3000000000000000 m$' out
grep -q 'since counting stops at 1000 hauls\.$' out

# This gap takes a tenth off each of those hauls.
z_rigs 30 -100 1000000000030 | with 'capture main: g1, a1' 'raise 100 m' 'gap 100000000000 m' |
  "$PROGRAM" --exact - > out
grep -Eq '^100000000000000/7625597484987 m +1000 +999 +100000000000/7625597484987 m +2700000000000000 m$' out

dwindling 100 | with 'raise 100 m' | "$PROGRAM" - > out
grep -Eq '^86\.44 m +1000 +999 +0\.027 m +43219\.71 m$' out

# The 347th haul would lift less than a centimeter.
dwindling 10 | with 'raise 100 m' | "$PROGRAM" - > out
grep -Eq '^4\.99 m +346 +345 +0\.010 m +2495\.40 m$' out

# The gap keeps the load's 250 pulleys from the anchor's. The grab meets the load first, until the
# 806th haul brings the pulleys to the gap. No reset can part them.
dwindling 100 | with 'raise 100 m' 'gap 120 m' | "$PROGRAM" - > out
grep -Eq '^80 m +806 +805 +0\.021 m +40000 m$' out
