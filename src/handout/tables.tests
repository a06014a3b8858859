// The sections on a haul's forces and speeds: Advantage, Tensions, Anchor loads, Pulleys and
// Movement.
import ../rig_file
import ../samples { example, handout_of, rig_with }
import ./checks { shows }

test "the handout gives the ideal and the real advantage" {
  expect shows(example("z-rig"), [
    "       Advantage  Effort for 100 kg",
    "Ideal        3:1          33.33 kgf",
    "Real      2.71:1          36.90 kgf",
    "",
    "Each 1 m of lift takes 3 m of rope, and 90.33% of the hauler's work reaches",
    "the load.",
  ])
}

// These follow from the tensions that forces.tests counts by the T-method.
test "the tables of a complex 5:1" {
  expect handout_of(example("complex-5")).contains("""
    Tensions
    --------
    Rope  Strand           Ideal    Real  Ideal force  Real force
    main  litter to lower    5 T  4.15 T      100 kgf     100 kgf
    main  lower to P1        3 T  2.44 T       60 kgf   58.79 kgf
    main  P1 to upper        3 T  2.71 T       60 kgf   65.32 kgf
    main  upper to P2        1 T  0.81 T       20 kgf   19.52 kgf
    main  P2 to P3           1 T   0.9 T       20 kgf   21.69 kgf
    main  P3 to crew         1 T     1 T       20 kgf   24.10 kgf

    T is the hauler's effort.

    Anchor loads
    ------------
    Anchor  Pulled  Ideal force  Real force
    tree    down        120 kgf  124.10 kgf

    Pulleys
    -------
    Pulley  On     Efficiency  Real force  Rope through it
    P1      tree          90%  124.10 kgf              1 m
    P2      lower         90%   41.21 kgf              2 m
    P3      upper         90%   45.79 kgf              4 m

    The rope through a pulley is for each 1 m of lift.

    Movement
    --------
    Part         Moves  Per 1 m of lift  Starts at  At the reset
    litter       up                 1 m        0 m         3.5 m
    lower        up                 1 m        2 m         5.5 m
    upper        down               1 m        9 m         5.5 m
    crew's rope  down               5 m        1 m
    """)
}

test "a load in kN gives forces in kN" {
  expect shows(example("block-and-tackle"), ["tripod  down         1.5 kN     1.64 kN"])
}

test "an anchor has a row for each way that it's pulled" {
  rig = rig_with([
    "anchor top at 20 m",
    "anchor spare at 5 m",
    "pulley A 50% on top",
    "pulley B 50% on tree",
    "pulley C 100% on litter",
    "pulley D 50% on top",
    "rope hang: tree, C, A, B, D, crew",
  ])
  expect shows(rig, [
    "tree    down         50 kgf      50 kgf",
    "tree    up          100 kgf     300 kgf",
    "top     down        200 kgf     750 kgf",
    "spare   unused",
  ])
}

test "an anchor that only a slack rope lists says so" {
  rig = rig_with([
    "anchor post at 11 m",
    "anchor spare at 5 m",
    "pulley A 100% on litter",
    "rope r: tree, A, crew",
    "slack belay: litter, post, tree",
  ])
  expect shows(rig, ["tree    down         50 kgf      50 kgf", "post    slack", "spare   unused"])
}

test "a pulley that doesn't turn is pointed out" {
  rig = rig_with([
    "block ring at 1 m",
    "pulley bridle 50% on ring",
    "rope sling: litter, bridle, litter",
    "rope r: ring, crew",
  ])
  expect handout_of(rig).contains("No rope runs through bridle.")
}

test "the rope through a pulley is the same from whichever end the rope is described" {
  rig = rig_with(["pulley P 90% on litter", "rope r: {each("tree, P, crew", "crew, P, tree")}"])
  expect shows(rig, ["P       litter         90%     100 kgf              1 m"])
}

test "a part that stays still isn't shown as moving" {
  rig = rig_with([
    "block hanger at 8 m",
    "pulley A 90% on litter",
    "rope sling: tree, hanger",
    "rope r: hanger, A, crew",
  ])
  expect shows(rig, ["hanger       no                 0 m        8 m           8 m"])
}

test "a bare rope has no empty tables" {
  rig = rig_file.parse("load bag 1 kg at 0 m\nhauler me at 1 m\nrope r: bag, me")
  expect shows(rig, [
    "This rig has no anchors.",
    "",
    "Pulleys",
    "-------",
    "This rig has no pulleys.",
  ])
}
