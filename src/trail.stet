// A track's last stage. It sets each leg's odometer, and keeps the legs that are wanted.
import ./cutter { Event, Piece, pieces_in }
import ./fix { is_part_of }
import ./leg { Leg, without_wandering }
import ./odometer { Mark, Odometer, RunEnds }
import ./pause { Pause }
import ./report { Limits, Report }

pub type Trail {
  machine: Int,
  pub readonly limits: Limits,
  pub readonly legs: List<Leg> = [],
  pub readonly pause: Pause? = none,  // The one since its last leg, if it has driven.
  run: RunEnds? = none,               // Those of the latest run's legs so far.
  earlier_legs: Int = 0,              // How many of `legs` are from earlier runs.

  // For proofs: all of the pieces that it has been given.
  pub readonly given: ProofOnly<List<Piece>> = proof_only([]),
}
  claim every leg in @legs {
    any piece in @given { is_part_of(leg.fixes, piece.fixes) }
  }

pub fn Trail.new(machine: Int, limits: Limits) -> Trail { Trail { machine, limits } }

pub fn Trail.add(edit self, take events: List<Event>, is_wanted: fn(Leg) -> Bool) {
  claim @given == old @given + pieces_in(old events) and @limits == old @limits

  for done, event in take events {
    invariant @given == old @given + pieces_in((old events)[..done]) and @limits == old @limits

    match take event {
      :starts_run(first) => {
        @end_run()
        if edit @pause is some(pause) { pause.add(first) }
      }
      :drives(piece) => @add_leg(piece, is_wanted)
      :stands(last) => if edit @pause is some(pause) { pause.add_stand(last) }
    }
  }
}

pub fn Trail.into_legs(take self) -> List<Leg> { @legs }

fn Trail.add_leg(edit self, take piece: Piece, is_wanted: fn(Leg) -> Bool) {
  claim @given == old @given + [old piece] and @limits == old @limits

  @given = proof_only(@given + [piece])
  Piece { fixes, heading, entry } = take piece
  odometer = @pause.map(pause => pause.next_odometer(@limits)) else Odometer {}
  leg = Leg { machine: @machine, odometer, fixes, heading, entry }
  @run = RunEnds {
    start: @run?.start else Mark(leg.fixes[0].report, leg.odometer),
    end: Mark(leg.last_report(), leg.final_odometer()),
    max_speed: @limits.max_speed,
  }

  @pause = Pause.after(leg)
  if is_wanted(leg) {
    @legs.push(Leg { ..leg, fixes: without_wandering(leg.fixes) })
  }
}

// Tells the latest run's legs where it began and ended.
pub fn Trail.end_run(edit self) {
  claim @given == old @given and @limits == old @limits

  ends = @run.take() else return
  for edit leg in @legs[@earlier_legs..] { leg.odometer.run = ends }
  @earlier_legs = @legs.size
}
