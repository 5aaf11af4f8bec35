// A track's last stage. It sets each leg's odometer, and keeps the legs that are wanted.
import ./cutter { Event, Piece, pieces_in }
import ./fix { is_part_of }
import ./leg { Leg, without_wandering }
import ./odometer { Mark, Odometer, RunEnds }
import ./pause { Pause }
import ./report { Limits, Report }

pub type Trail {
  machine: Int,
  pub readonly limits: Limits,
  pub readonly legs: List<Leg> = [],
  pub readonly pause: Pause? = none,  // The one since its last leg, if it has driven.
  run: RunEnds? = none,               // Those of the latest run's legs so far.
  earlier_legs: Int = 0,              // How many of `legs` are from earlier runs.

  // For proofs: all of the pieces that it has been given.
  pub readonly given: ProofOnly<List<Piece>> = proof_only([]),
}
  claim every leg in @legs {
    any piece in @given { is_part_of(leg.fixes, piece.fixes) }
  }

pub fn Trail.new(machine: Int, limits: Limits) -> Trail { Trail { machine, limits } }

pub fn Trail.add(edit self, take events: List<Event>, is_wanted: fn(Leg) -> Bool) {
  claim @given == old @given + pieces_in(old events) and @limits == old @limits

  // It keeps each wanted piece once, from its first report to its last, and loses no earlier leg.
  claim @kept() == (old self).kept() + @wanted(pieces_in(old events), is_wanted)

  for done, event in take events {
    invariant @given == old @given + pieces_in((old events)[..done]) and @limits == old @limits
    invariant @machine == old @machine
    invariant @kept() == (old self).kept() + @wanted(pieces_in((old events)[..done]), is_wanted)

    match take event {
      :starts_run(first) => {
        @end_run()
        if edit @pause is some(pause) { pause.add(first) }
      }
      :drives(piece) => @add_leg(piece, is_wanted)
      :stands(last) => if edit @pause is some(pause) { pause.add_stand(last) }
    }
  }
}

pub fn Trail.into_legs(take self) -> List<Leg> { @legs }

fn Trail.add_leg(edit self, take piece: Piece, is_wanted: fn(Leg) -> Bool) {
  claim @given == old @given + [old piece] and @limits == old @limits and @machine == old @machine
  claim @kept() == (old self).kept() + @wanted([old piece], is_wanted)

  @given = proof_only(@given + [piece])
  var leg = leg_of(@machine, piece)
  is_kept = is_wanted(leg)
  leg.odometer = @pause.map(pause => pause.next_odometer(@limits)) else Odometer {}
  @run = RunEnds {
    start: @run?.start else Mark(leg.fixes[0].report, leg.odometer),
    end: Mark(leg.last_report(), leg.final_odometer()),
    max_speed: @limits.max_speed,
  }

  @pause = Pause.after(leg)
  if is_kept {
    @legs.push(Leg { ..leg, fixes: without_wandering(leg.fixes) })
  }
}

// Tells the latest run's legs where it began and ended.
pub fn Trail.end_run(edit self) {
  claim @given == old @given and @limits == old @limits and @machine == old @machine
  claim @kept() == (old self).kept()

  ends = @run.take() else return
  for edit leg in @legs[@earlier_legs..] { leg.odometer.run = ends }
  @earlier_legs = @legs.size
}

fn leg_of(machine: Int, take piece: Piece) -> Leg {
  Piece { fixes, heading, entry } = take piece
  Leg { machine, fixes, heading, entry }
}

// The first and last reports of each of its legs.
pub spec fn Trail.kept(self) -> [(Report, Report)] {
  @legs.map(leg => (leg.fixes[0].report, leg.fixes[leg.fixes.size - 1].report))
}

// The same, for those of the pieces that are wanted.
pub spec fn Trail.wanted(self, pieces: [Piece], is_wanted: fn(Leg) -> Bool) -> [(Report, Report)] {
  pieces
    .filter(piece => is_wanted(leg_of(@machine, piece)))
    .map(piece => (piece.start(), piece.end()))
}
