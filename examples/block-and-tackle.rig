title Block and tackle on a tripod

anchor tripod at 2,5 m
load rescuer 1,2 kN at -6 m
hauler crew at 1 m

# Two double pulleys. Each sheave has a line of its own.
pulley top1 85% on tripod
pulley top2 85% on tripod
pulley bottom1 85% on rescuer
pulley bottom2 85% on rescuer

rope fall: tripod, bottom1, top1, bottom2, top2, crew
