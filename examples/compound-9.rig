title A Z-rig that pulls on a Z-rig

anchor truck at 12 m
load litter 200 kg at 0 m
grip front at 2 m
grip back at 3 m
hauler crew at 14 m

pulley P1 90% on truck
pulley P2 90% on front
pulley P3 90% on truck
pulley P4 90% on back

rope main: litter, front, P1, P2, back, P3, P4, crew
