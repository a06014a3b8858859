// Solves a rig, or refuses it.
import ./forces { Forces }
import ./laws
import ./motion { Motion }
import ./refusal { Refusal }
import ./rig { Rig }
import ./work

pub data Solution { motion: Motion, ideal: Forces, real: Forces }

pub fn solve(rig: Rig) -> Solution {
  claim if succeeds { laws.all_hold(rig, result.motion, result.ideal, :ideal) }
  claim if succeeds { laws.all_hold(rig, result.motion, result.real, :real) }

  // A rig is refused as collapsing just when it would, and the refusal names just its loose parts.
  claim (fails Refusal.collapses(_)) == laws.would_collapse(rig)
  claim if fails Refusal.collapses(named) {
    every part in 0..rig.parts.size { named.has(part) == laws.is_loose(rig, part) }
  }

  // With perfect pulleys, effort times rope pulled equals load times lift.
  claim if succeeds {
    work.put_in(rig, result.motion, result.ideal) == work.got_out(rig, result.motion, result.ideal)
  }

  // The real advantage is never above the ideal one.
  claim if succeeds {
    result.real.weight.value() * result.ideal.effort(rig).value()
      <= result.ideal.weight.value() * result.real.effort(rig).value()
  }

  solution = propose(rig)
  if not laws.check(rig, solution.motion, solution.ideal, :ideal)
      or not laws.check(rig, solution.motion, solution.real, :real) {
    panic("the solver's answer breaks the laws")
  }

  proof {
    work.is_never_free(rig, solution.motion, solution.ideal, :ideal)
    work.real_is_no_better(rig, solution.motion, solution.ideal, solution.real)
  }

  solution
}

fn propose(rig: Rig) -> Solution {
  loose = motion.loose_parts(rig)
  if not loose.is_empty() { fail Refusal.collapses(loose) }
  rivals = forces.rival_strands(rig)
  if not rivals.is_empty() { fail Refusal.rivals(rivals) }

  moving = motion.when_hauled(rig) else {
    refuse_pushing(rig, forces.when_locked(rig))
    fail Refusal.locked
  }

  if moving.lift(rig).is_zero() { fail Refusal.load_stays }

  ideal = forces.when_hauled(rig, moving, :ideal)
    else panic("a rig that moves in one way and has no rival strands balances in one way")
  refuse_pushing(rig, ideal)
  limp = rig.strands_where(index => ideal.tensions[index].is_zero())
  if not limp.is_empty() { fail Refusal.not_taut(limp) }

  real = forces.when_hauled(rig, moving, :real) else fail Refusal.jams
  if real.tensions.any(tension => tension.sign() <= 0) { fail Refusal.jams }

  Solution { motion: moving, ideal, real }
}

fn refuse_pushing(rig: Rig, found: Forces) {
  pushing = rig.strands_where(index => found.tensions[index].sign() < 0)
  if not pushing.is_empty() { fail Refusal.pushes(pushing) }
}
