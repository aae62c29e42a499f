// The farms that she can be sent out on.
import ./attempt { Attempt }
import ./design { Design }
import ./inspection { Report, is_true_of, verdict_among }
import ./plan { Plan }
import ./season { Round, Weather }

// A built farm has to be one of these to be played or shared.
pub type Approved { pub readonly design: Design, pub readonly perfect: Size }
  claim is_true_of(@design.plan, :approved(@perfect))

pub fn approval_among(reports: [Report], design: Design) -> Approved? {
  claim (result is not none) == (verdict_among(reports, design.plan) is some(:approved(_)))
  claim if result is some(farm) { farm.design == design }

  some(:approved(perfect)) = verdict_among(reports, design.plan) else return none
  Approved { design, perfect }
}

// An approval outlasts a change of name or weather, and no other.
pub fn Approved.carried_to(self, design: Design) -> Approved? {
  if design.plan == @design.plan { Approved { design, perfect: @perfect } } else { none }
}

// A farm that isn't kept carries her best score with it, in case it's kept later.
pub type Venue =
  | season(Round)
  | kept(farm: Approved, id: Text)
  | unkept(farm: Approved, best: Size?)

fn Venue.design(self) -> Design {
  match self {
    :season(round) => design.copy_of(round)
    :kept(farm, _) | :unkept(farm, _) => farm.design
  }
}

pub fn Venue.plan(self) -> Plan { @design().plan }

pub fn Venue.weather(self) -> Weather { @design().weather }

pub fn Venue.place(self) -> Text { @design().name }

pub fn Venue.stage(self) -> Text {
  if self is :season(round) { round.stage } else { "Exhibition" }
}

pub fn Venue.perfect_score(self) -> Int {
  match self {
    :season(round) => round.perfect_score()
    :kept(farm, _) | :unkept(farm, _) => farm.perfect
  }
}

pub fn Venue.new_attempt(self) -> Attempt {
  claim result.plan == @plan() and result.turns.is_empty()

  // The perfect score that's shown for a built farm is that of the very farm that she's put on.
  claim self is :season(_) or @perfect_score() == result.best_route.size

  attempt.begin(@plan()) else panic("a venue has been shown to have a way to be grazed clean")
}
