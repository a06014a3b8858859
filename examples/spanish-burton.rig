title Spanish burton

anchor beam at 6 m
load crate 90 kg at 0 m
block runner at 5 m
hauler crew at 1 m

pulley P1 90% on beam
pulley P2 90% on runner

rope whip: crate, P1, runner
rope fall: crate, P2, crew
