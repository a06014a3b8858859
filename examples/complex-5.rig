title Complex 5:1, whose pulleys run toward each other

anchor tree at 10 m
load litter 100 kg at 0 m
grip lower at 2 m
grip upper at 9 m
hauler crew at 1 m

pulley P1 90% on tree
pulley P2 90% on lower
pulley P3 90% on upper

rope main: litter, lower, P1, upper, P2, P3, crew
