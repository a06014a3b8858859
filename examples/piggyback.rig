title A 2:1 on a 2:1, gripping the main line

anchor truck at 15 m
anchor post at 12 m
anchor capture at 5 m
load litter 150 kg at 0 m
grip grab at 3 m
block link at 6 m
hauler crew at 16 m

pulley P1 95% on grab
pulley carabiner 50% on link

# The main line is under load as far as the grab, and slack from there to its progress capture.
rope main: litter, grab
slack tail: grab, capture
rope first: post, P1, link
rope second: truck, carabiner, crew
