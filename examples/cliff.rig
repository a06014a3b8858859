title Z-rig over a cliff

anchor tree at 10 m
load litter 100 kg at -30 m
grip prusik at 2 m
hauler crew at 12 m

pulley P1 90% on tree
pulley P2 90% on prusik

rope main: litter, prusik, P1, P2, crew
capture main: prusik, P1
raise 30 m
