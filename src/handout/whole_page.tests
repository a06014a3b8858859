// Whole handouts, word for word.
import ../handout
import ../rig_file
import ../samples { example, example_with, handout_of }
import ./checks { without_gap }

test "a piggyback's grab reaches its progress capture" {
  rig = example_with("piggyback", changes: [
    ("A 2:1 on a 2:1, gripping the main line", "Piggyback"),
  ])
  expected = """
    Piggyback
    =========

    16 m  crew     ┄┄┄┄┄┄┄┄┄┄┄┄┄┄┄┄┄┄┄┄┄┄┄┄┄┄┄↑
                                              │
    15 m  truck    ┄┄┄┄┄┄┄┄┄┄┄┄┄┄┄●           │
                                  │           │
    12 m  post     ┄┄┄┄┄┄●        │           │
                         │        │           │
     6 m  link     ┄┄┄┄┄┄│┄┄┄┄●┄┄┄╰─carabiner─╯
                         │    │
     5 m  capture        │    │
                         │    │
     3 m  grab     ┄┄●┄┄┄╰─P1─╯
                     │
     0 m  litter   ┄┄●

    ● is a knot or a grip, and an arrow shows how the hauler pulls. Not to scale.
    Not drawn: slack rope tail (grab, capture).

    Advantage
    ---------
           Advantage  Effort for 150 kg
    Ideal        4:1           37.5 kgf
    Real      2.93:1          51.28 kgf

    Each 1 m of lift takes 4 m of rope, and 73.13% of the hauler's work reaches
    the load.

    First reset
    -----------
    grab meets capture at 5 m.
    That's after 2 m of lift and 8 m of rope pulled. Pulleys and knots take up
    room, so expect less. Parts with no strand between them are taken to pass
    each other.

    Tensions
    --------
    Rope    Strand              Ideal    Real  Ideal force  Real force
    main    litter to grab        4 T  2.93 T      150 kgf     150 kgf
    first   post to P1            2 T  1.43 T       75 kgf   73.08 kgf
    first   P1 to link            2 T   1.5 T       75 kgf   76.92 kgf
    second  truck to carabiner    1 T   0.5 T     37.5 kgf   25.64 kgf
    second  carabiner to crew     1 T     1 T     37.5 kgf   51.28 kgf

    T is the hauler's effort.

    Anchor loads
    ------------
    Anchor   Pulled  Ideal force  Real force
    truck    down       37.5 kgf   25.64 kgf
    post     down         75 kgf   73.08 kgf
    capture  slack

    Pulleys
    -------
    Pulley     On    Efficiency  Real force  Rope through it
    P1         grab         95%     150 kgf              1 m
    carabiner  link         50%   76.92 kgf              2 m

    The rope through a pulley is for each 1 m of lift.

    Movement
    --------
    Part         Moves  Per 1 m of lift  Starts at  At the reset
    litter       up                 1 m        0 m           2 m
    grab         up                 1 m        3 m           5 m
    link         up                 2 m        6 m          10 m
    crew's rope  up                 4 m       16 m
    """
  expect handout_of(rig) == "{expected}\n\n{handout.notice}"
}

test "a belay that meets later leaves the reset as it was" {
  rig = example_with(
    "z-rig",
    ["slack belay: tree, litter # tended by hand"],
    [("Z-rig", "Ejercicio #3")],
  )
  expected = """
    Ejercicio #3
    ============

    12 m  crew    ┄┄┄┄┄┄┄┄┄┄┄┄↑
                              │
    10 m  tree    ┄┄╭─P1─╮    │
                    │    │    │
     2 m  prusik  ┄┄●┄┄┄┄╰─P2─╯
                    │
     0 m  litter  ┄┄●

    ● is a knot or a grip, and an arrow shows how the hauler pulls. Not to scale.
    Not drawn: slack rope belay (tree, litter).

    Advantage
    ---------
           Advantage  Effort for 100 kg
    Ideal        3:1          33.33 kgf
    Real      2.71:1          36.90 kgf

    Each 1 m of lift takes 3 m of rope, and 90.33% of the hauler's work reaches
    the load.

    First reset
    -----------
    P2 (on prusik) meets P1 (on tree) at 10 m.
    That's after 8 m of lift and 24 m of rope pulled. Pulleys and knots take up
    room, so expect less. Parts with no strand between them are taken to pass
    each other.

    Tensions
    --------
    Rope  Strand            Ideal    Real  Ideal force  Real force
    main  litter to prusik    3 T  2.71 T      100 kgf     100 kgf
    main  prusik to P1        1 T  0.81 T    33.33 kgf   29.89 kgf
    main  P1 to P2            1 T   0.9 T    33.33 kgf   33.21 kgf
    main  P2 to crew          1 T     1 T    33.33 kgf   36.90 kgf

    T is the hauler's effort.

    Anchor loads
    ------------
    Anchor  Pulled  Ideal force  Real force
    tree    down      66.67 kgf   63.10 kgf

    Pulleys
    -------
    Pulley  On      Efficiency  Real force  Rope through it
    P1      tree           90%   63.10 kgf              1 m
    P2      prusik         90%   70.11 kgf              2 m

    The rope through a pulley is for each 1 m of lift.

    Movement
    --------
    Part         Moves  Per 1 m of lift  Starts at  At the reset
    litter       up                 1 m        0 m           8 m
    prusik       up                 1 m        2 m          10 m
    crew's rope  up                 3 m       12 m
    """
  expect handout_of(rig) == "{expected}\n\n{handout.notice}"
}

test "a loaded and a slack rope meet at the same moment" {
  rig = example_with("piggyback", changes: [
    ("A 2:1 on a 2:1, gripping the main line", "Two at once"),
    ("capture at 5 m", "capture at 7.5 m"),
    ("slack tail: grab, capture\n", ""),
    ("rope main", "slack tail: capture, grab\nslack backup: link, truck\nrope main"),
  ])
  expected = """
    Two at once
    ===========

     16 m  crew     ┄┄┄┄┄┄┄┄┄┄┄┄┄┄┄┄┄┄┄┄┄┄┄┄┄┄┄↑
                                               │
     15 m  truck    ┄┄┄┄┄┄┄┄┄┄┄┄┄┄┄●           │
                                   │           │
     12 m  post     ┄┄┄┄┄┄●        │           │
                          │        │           │
    7.5 m  capture        │        │           │
                          │        │           │
      6 m  link     ┄┄┄┄┄┄│┄┄┄┄●┄┄┄╰─carabiner─╯
                          │    │
      3 m  grab     ┄┄●┄┄┄╰─P1─╯
                      │
      0 m  litter   ┄┄●

    ● is a knot or a grip, and an arrow shows how the hauler pulls. Not to scale.
    Not drawn: slack rope tail (capture, grab).
    Not drawn: slack rope backup (link, truck).

    Advantage
    ---------
           Advantage  Effort for 150 kg
    Ideal        4:1           75/2 kgf
    Real    117/40:1        2000/39 kgf

    Each 1 m of lift takes 4 m of rope, and 585/8% of the hauler's work reaches
    the load.

    First reset
    -----------
    carabiner (on link) meets truck at 15 m.
    grab meets capture at 15/2 m.
    That's after 9/2 m of lift and 18 m of rope pulled. Pulleys and knots take
    up room, so expect less. Parts with no strand between them are taken to pass
    each other.

    Tensions
    --------
    Rope    Strand              Ideal      Real  Ideal force   Real force
    main    litter to grab        4 T  117/40 T      150 kgf      150 kgf
    first   post to P1            2 T   57/40 T       75 kgf   950/13 kgf
    first   P1 to link            2 T     3/2 T       75 kgf  1000/13 kgf
    second  truck to carabiner    1 T     1/2 T     75/2 kgf  1000/39 kgf
    second  carabiner to crew     1 T       1 T     75/2 kgf  2000/39 kgf

    T is the hauler's effort.

    Anchor loads
    ------------
    Anchor   Pulled  Ideal force   Real force
    truck    down       75/2 kgf  1000/39 kgf
    post     down         75 kgf   950/13 kgf
    capture  slack

    Pulleys
    -------
    Pulley     On    Efficiency   Real force  Rope through it
    P1         grab         95%      150 kgf              1 m
    carabiner  link         50%  1000/13 kgf              2 m

    The rope through a pulley is for each 1 m of lift.

    Movement
    --------
    Part         Moves  Per 1 m of lift  Starts at  At the reset
    litter       up                 1 m        0 m         9/2 m
    grab         up                 1 m        3 m        15/2 m
    link         up                 2 m        6 m          15 m
    crew's rope  up                 4 m       16 m
    """
  expect handout_of(rig, :fractions) == "{expected}\n\n{handout.notice}"
}

test "a grip comes down to a stake, while a tether is drawn out" {
  lines = """
    anchor stake at 7,5 m
    anchor rail at -2 m
    slack tag: tree, upper, stake
    slack tether: rail, litter
    """
  rig = example_with(
    "complex-5",
    [lines],
    [(", whose pulleys run toward each other", " with a tag line")],
  )
  expected = """
    Complex 5:1 with a tag line
    ===========================

     10 m  tree    ┄┄╭─P1─╮
                     │    │
      9 m  upper   ┄┄│┄┄┄┄●┄┄┄┄╭─P3─╮
                     │    │    │    │
    7.5 m  stake     │    │    │    │
                     │    │    │    │
      2 m  lower   ┄┄●┄┄┄┄╰─P2─╯    │
                     │              │
      1 m  crew    ┄┄│┄┄┄┄┄┄┄┄┄┄┄┄┄┄↓
                     │
      0 m  litter  ┄┄●

     -2 m  rail

    ● is a knot or a grip, and an arrow shows how the hauler pulls. Not to scale.
    Not drawn: slack rope tag (tree, upper, stake).
    Not drawn: slack rope tether (rail, litter).

    Advantage
    ---------
           Advantage  Effort for 100 kg
    Ideal        5:1             20 kgf
    Real      4.15:1          24.10 kgf

    Each 1 m of lift takes 5 m of rope, and 82.98% of the hauler's work reaches
    the load.

    First reset
    -----------
    stake meets upper at 7.5 m.
    That's after 1.5 m of lift and 7.5 m of rope pulled. Pulleys and knots take
    up room, so expect less. Parts with no strand between them are taken to pass
    each other.

    Tensions
    --------
    Rope  Strand           Ideal    Real  Ideal force  Real force
    main  litter to lower    5 T  4.15 T      100 kgf     100 kgf
    main  lower to P1        3 T  2.44 T       60 kgf   58.79 kgf
    main  P1 to upper        3 T  2.71 T       60 kgf   65.32 kgf
    main  upper to P2        1 T  0.81 T       20 kgf   19.52 kgf
    main  P2 to P3           1 T   0.9 T       20 kgf   21.69 kgf
    main  P3 to crew         1 T     1 T       20 kgf   24.10 kgf

    T is the hauler's effort.

    Anchor loads
    ------------
    Anchor  Pulled  Ideal force  Real force
    tree    down        120 kgf  124.10 kgf
    stake   slack
    rail    slack

    Pulleys
    -------
    Pulley  On     Efficiency  Real force  Rope through it
    P1      tree          90%  124.10 kgf              1 m
    P2      lower         90%   41.21 kgf              2 m
    P3      upper         90%   45.79 kgf              4 m

    The rope through a pulley is for each 1 m of lift.

    Movement
    --------
    Part         Moves  Per 1 m of lift  Starts at  At the reset
    litter       up                 1 m        0 m         1.5 m
    lower        up                 1 m        2 m         3.5 m
    upper        down               1 m        9 m         7.5 m
    crew's rope  down               5 m        1 m
    """
  expect handout_of(rig) == "{expected}\n\n{handout.notice}"
}

test "a rig with no closing pair gets the same handout with a gap" {
  description = """
    title Two changes of direction
    anchor beam at 6 m
    anchor bracket at 5.8 m
    load crate 50 kg at 0 m
    hauler crew at 8 m
    pulley P1 90% on beam
    pulley P2 90% on bracket
    rope whip: crate, P1, P2, crew
    gap 0.5 m
    """
  expect handout_of(rig_file.parse(description))
    == handout_of(rig_file.parse(without_gap(description)))

  // In these, no strand has a pulley at each end.
  name = each("piggyback", "spanish-burton")
  expect handout_of(example_with(name, ["gap 90 m"])) == handout_of(example(name))
}

test "a file typed in Chile, with an idle pulley and an anchor that's pulled both ways" {
  description = """
    anchor árbol at 10 m
    anchor grúa at 20 m
    anchor estaca at 5 m
    load camilla 1,5 kN at 0 m
    block argolla at 1 m
    hauler compañía at 12 m
    pulley brida 50% on argolla
    pulley A 80% on grúa
    pulley B 50% on árbol
    pulley C 100% on argolla
    pulley D 80% on grúa
    rope eslinga: camilla, brida, camilla
    rope línea: árbol, C, A, B, D, compañía
    """
  expected = """
    What the pulleys really give
    ============================

    20 m  grúa      ┄┄┄┄┄┄┄┄┄┄┄┄┄┄┄┄┄┄╭─A─╮┄┄┄╭─D─╮
                                      │   │   │   │
    12 m  compañía  ┄┄┄┄┄┄┄┄┄┄┄┄┄┄┄┄┄┄│┄┄┄│┄┄┄│┄┄┄↓
                                      │   │   │
    10 m  árbol     ┄┄┄┄┄┄┄┄┄┄┄┄┄┄●┄┄┄│┄┄┄╰─B─╯
                                  │   │
     5 m  estaca                  │   │
                                  │   │
     1 m  argolla   ┄┄╭─brida─╮┄┄┄╰─C─╯
                      │       │
     0 m  camilla   ┄┄●┄┄┄┄┄┄┄●

    ● is a knot or a grip, and an arrow shows how the hauler pulls. Not to scale.

    Advantage
    ---------
           Advantage  Effort for 1.5 kN
    Ideal        2:1            0.75 kN
    Real      0.64:1            2.34 kN

    Each 1 m of lift takes 2 m of rope, and 32% of the hauler's work reaches the
    load.

    First reset
    -----------
    C (on argolla) meets árbol at 10 m.
    That's after 9 m of lift and 18 m of rope pulled. Pulleys and knots take up
    room, so expect less. Parts with no strand between them are taken to pass
    each other.

    Tensions
    --------
    Rope     Strand            Ideal    Real  Ideal force  Real force
    eslinga  camilla to brida    1 T  0.32 T      0.75 kN     0.75 kN
    eslinga  brida to camilla    1 T  0.32 T      0.75 kN     0.75 kN
    línea    árbol to C          1 T  0.32 T      0.75 kN     0.75 kN
    línea    C to A              1 T  0.32 T      0.75 kN     0.75 kN
    línea    A to B              1 T   0.4 T      0.75 kN     0.94 kN
    línea    B to D              1 T   0.8 T      0.75 kN     1.88 kN
    línea    D to compañía       1 T     1 T      0.75 kN     2.34 kN

    T is the hauler's effort.

    Anchor loads
    ------------
    Anchor  Pulled  Ideal force  Real force
    árbol   down        0.75 kN     0.75 kN
    árbol   up           1.5 kN     2.81 kN
    grúa    down           3 kN     5.91 kN
    estaca  unused

    Pulleys
    -------
    Pulley  On       Efficiency  Real force  Rope through it
    brida   argolla         50%      1.5 kN              0 m
    C       argolla        100%      1.5 kN              1 m
    A       grúa            80%     1.69 kN              2 m
    B       árbol           50%     2.81 kN              2 m
    D       grúa            80%     4.22 kN              2 m

    The rope through a pulley is for each 1 m of lift.
    No rope runs through brida. A pulley that doesn't turn is taken to have one
    tension on both sides, though friction can hold a difference.

    Movement
    --------
    Part             Moves  Per 1 m of lift  Starts at  At the reset
    camilla          up                 1 m        0 m           9 m
    argolla          up                 1 m        1 m          10 m
    compañía's rope  down               2 m       12 m
    """
  rig = rig_file.parse("\u{feff}{description}\n".replace("\n", "\r\n"))
  expect handout_of(rig) == "{expected}\n\n{handout.notice}"
}
