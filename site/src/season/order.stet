// What the player can ask the keeper to do.
import ../ladders/bridge { Bridge }
import ../ladders/icefall { Icefall, Refusal }
import ../ladders/seat { Seat }
import ../ladders/site { Gap, Rig, Site }

// `ticks` is how long the keeper works at it, once there.
pub table Job | ticks: Int {
  lay         | 24
  reseat      | 24
  lash        | 24
  salvage     | 24
  sweep       | 12
}

pub data Order { key gap: Gap, job: Job }

// What would lie over the gap if the order were carried out now, which after a salvage is nothing.
// It fails if the ice or the ladders there rule the order out.
pub fn Order.outcome(self, icefall: Icefall) -> Rig? {
  site = Site(icefall.glacier, @gap, icefall.tick)
  rig = match (@job, icefall.bridges.get(@gap)?.seat.rig) {
    (:lay, none) => site.shortest_rig(icefall.glacier, icefall.tick) else fail Refusal.no_foothold
    (:lay, some(_)) => fail Refusal.already_bridged
    (_, none) => fail Refusal.no_ladder_there
    (:reseat, some(present)) => present
    (:lash, some(_)) => Rig.lashed
    (:salvage, some(_)) => return none
    (:sweep, some(present)) => {
      if icefall.bridges[@gap].snow == 0 { fail Refusal.no_snow }
      return present
    }
  }

  if not site.fits(rig, icefall.glacier, icefall.tick) { fail Refusal.no_foothold }
  rig
}

// The bridge that the order would leave, if it can be carried out now and leaves one.
pub fn Order.preview(self, icefall: Icefall) -> Bridge? {
  rig = try (@outcome(icefall) catch _ { none })
  if @job == :sweep { return icefall.bridges[@gap].swept() }
  Bridge { seat: try Seat.fit(icefall.glacier, @gap, rig, icefall.tick) }
}

// The bridge over a gap as a job would leave it now, or with no job, as it is.
pub fn bridge_after(job: Job?, gap: Gap, icefall: Icefall) -> Bridge? {
  match job {
    some(wanted) => Order { gap, job: wanted }.preview(icefall)
    none => icefall.bridges.get(gap)
  }
}

// Whether it would now lay a ladder that nobody could cross. Reseating or lashing one is still
// worth doing then, since that can save it.
pub fn Order.is_wasteful(self, icefall: Icefall) -> Bool {
  @job == :lay and @preview(icefall) is some(bridge) and not icefall.would_hold(bridge, :light)
}

// How many ladders the order takes off the keeper's back. It's negative if it adds to them.
pub fn Order.ladders_needed(self, icefall: Icefall) -> Int {
  (@outcome(icefall)?.ladders else 0) - (icefall.bridges.get(@gap)?.ladders() else 0)
}

pub fn Order.carry_out(self, edit icefall: Icefall) {
  match @outcome(icefall) {
    none => icefall.salvage(@gap)
    some(rig) if @job == :lay => icefall.lay(@gap, rig)
    some(_) if @job == :sweep => icefall.sweep(@gap)
    some(rig) => icefall.reseat(@gap, rig)
  }
}
