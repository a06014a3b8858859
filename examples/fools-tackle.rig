title Fool's tackle

# This one is refused. One rope has one tension, so the runner is pulled
# down twice as hard as it's pulled up.
anchor beam at 6 m
load crate 90 kg at 0 m
block runner at 4 m
hauler crew at 7 m

pulley P1 100% on beam
pulley P2 100% on runner
pulley P3 100% on crate
pulley P4 100% on crate

rope fall: runner, P1, P3, P2, P4, crew
