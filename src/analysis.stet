// Works out a rig's haul, its holding and its raise, or refuses the rig.
import big { Integer }
import ./first_haul { FirstHaul }
import ./gap
import ./holding { Hold }
import ./laws
import ./meetings { Meeting }
import ./raise { Summary }
import ./ratio { Ratio }
import ./rig { Rig }
import ./solver { Solution }
import ./stage

// Only a rig that's been accepted has one.
pub type Analysis {
  pub readonly rig: read Rig,
  pub readonly solution: Solution,
  pub readonly first_haul: FirstHaul,
  pub readonly meetings: List<Meeting>,
  pub readonly hold: Hold?,
  pub readonly raise: Summary?,
}
  claim not laws.would_collapse(@rig), not @rig.turns_before_capture()
  claim laws.all_hold(@rig, @solution.motion, @solution.ideal, :ideal)
  claim laws.all_hold(@rig, @solution.motion, @solution.real, :real)
  claim gap.starts_clear(@rig, @solution.motion)
  claim first_haul.is_first(@rig, @solution.motion, @first_haul)
  claim @first_haul.is_crowded == first_haul.crowds(@rig, @solution.motion, @first_haul.time)
  claim meetings.account_for(@meetings, @rig, @first_haul.strands)

// Fails with a Refusal if the rig doesn't work.
pub fn Analysis.new(rig: Rig) -> Analysis {
  claim if succeeds { result.rig == rig }

  // A rig with several faults is refused for the first: its haul, then its capture, then its gap.
  claim before holding.solve(_, _) { solver.solve returned _ }
  claim before gap.check_start(_, _) { holding.solve returned _ }

  solution = solver.solve(rig)
  hold = holding.solve(rig, solution.motion)
  gap.check_start(rig, solution.motion)

  haul = first_haul.find(rig, solution.motion)
  Analysis {
    rig,
    meetings: meetings.along(rig, haul.strands),
    raise: raise.summarize(rig, solution.motion, hold),
    solution,
    first_haul: haul,
    hold,
  }
}

// How far something at this speed goes for each 1 m of lift, in meters.
pub fn Analysis.per_lift(self, speed: Integer) -> Ratio {
  Ratio(speed, @solution.motion.lift(@rig))
}

// How far something at this speed goes before the reset, in meters.
pub fn Analysis.travel(self, speed: Integer) -> Ratio {
  claim result.equals(
    speed.value() * @first_haul.time.top.value(),
    100 * @first_haul.time.bottom.value(),
  )

  Ratio(speed.mul(@first_haul.time.top), @first_haul.time.bottom.mul_int(100))
}

pub fn Analysis.final_height(self, part: Size) -> Ratio {
  require part < @rig.parts.size
  claim result.equals(
    first_haul.height_at(@rig, @solution.motion, part, @first_haul.time),
    100 * @first_haul.time.bottom.value(),
  )

  Ratio.of_number(@rig.parts[part].height)
    .plus(@travel(stage.place_speed(@rig, @solution.motion, part)))
}

// How far apart the two parts end, in meters, or none if they touch.
pub fn Analysis.gap_left(self, meeting: Meeting) -> Ratio? {
  apart = @final_height(meeting.upper).minus(@final_height(meeting.lower))
  if apart.top.is_zero() { none } else { apart }
}
