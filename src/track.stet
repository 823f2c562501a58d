// A satellite's path over the turning Earth, by one element set.
import ./earth
import ./horizon { Azimuth, Horizon, Look }
import ./orbit { State }
import ./passes { Lost, Pass, Sky, Span }
import ./sgp4 { Model }
import ./stations { Station }
import ./tle { ElementSet }

// Every station's search asks about much the same seconds, so the states are kept.
pub type Track { pub readonly set: ProofOnly<ElementSet>, model: Model, states: Map<Int, State> }

pub fn Track.new(set: ElementSet) -> Track {
  Track { set: proof_only(set), model: Model(set), states: Map() }
}

pub fn Track.sky_over(edit self, station: Station, span: Span) -> Sky {
  claim identical(@set, old @set)

  local = Horizon(station)
  passes.find(span, second => @look_from(local, second))
}

// Where one of this track's passes rises and sets.
pub fn Track.azimuths(edit self, station: Station, pass: Pass) -> (Azimuth, Azimuth) {
  // Before its epoch a set may give no position, but it has one whenever the satellite is up.
  rising = @state_at(pass.rise) else @state_at(pass.rise + 1) else panic("it was up")
  setting = @state_at(pass.set) else @state_at(pass.set - 1) else panic("it was up")
  local = Horizon(station)
  (local.azimuth_of(rising), local.azimuth_of(setting))
}

fn Track.look_from(edit self, local: Horizon, second: Int) -> Look {
  if @state_at(second) is some(state) { return local.look_at(state) }
  if Moment.from_seconds(second) >= @model.epoch { fail Lost { time: second } }

  // It was in orbit at the epoch, so it hasn't come down, even if the last perigee was underground.
  Look { elevation: -90.0, is_climbing: false }
}

fn Track.state_at(edit self, second: Int) -> State? {
  if @states.get(second) is some(known) { return known }

  time = Moment.from_seconds(second)
  state = earth.fix_to_earth(try @model.state_at(time), time)
  @states[second] = state
  state
}
