stet 55 sha384:26ddffcae810c9e652173bd82c143449b901fbec22662ef3d37be99e9c436ea6b13803723d2f2c6d0cbd96cded67af8a

// All that this program may access. If its code needs more, stet check says what to add.
limits src/main.stet
  may read args
  // A slack rope holds nothing in a haul, so the solver can't see it, or use any module that can.
  only src/stage, src/handout may use src/rig.Rig.slack_strands
  only src/first_haul, src/meetings, src/raise, src/analysis may use src/stage.stet
  only src/first_haul, src/stage may use src/allowance.stet
  only src/analysis may use src/first_haul.stet, src/meetings.stet, src/raise.stet
  only src/main, src/handout may use src/analysis.stet
  // Nor can it see the capture or the lift wanted, which change nothing in a haul.
  only src/holding may use src/rig.Rig.progress_capture, src/rig.Rig.held_by, src/rig.Rig.held_place
  only src/analysis may use src/holding.solve
  only src/raise may use src/rig.Rig.lift_wanted
  // A gap changes no force or speed, so only the code that ends a haul can see it.
  only src/gap may use src/rig.Rig.pulley_gap
  only src/first_haul, src/stage, src/raise, src/analysis may use src/gap.stet
