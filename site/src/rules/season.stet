// The farms of the championship, in the order that they're played.
import ./attempt { Attempt }
import ./farm { Farm }
import ./moves { Direction, opening_position }
import ./plan { Plan }
import ./search { is_shortest_win }

pub type Weather = morning | noon | drizzle | evening | aurora

pub table Round | stage: Str      | place: Str      | title: Str              | weather: Weather {
  brook         | "Heat 1"        | "Lækjarbakki"   | "Over the brook"        | :morning
  halfpipe      | "Heat 2"        | "Tvíburstir"    | "The half-pipe"         | :noon
  smokehouse    | "Heat 3"        | "Reykjakot"     | "Clear the chimney"     | :evening
  kitchens      | "Heat 4"        | "Eldhúsavellir" | "Three kitchens"        | :drizzle
  rivals        | "Quarter-final" | "Hrútastaðir"   | "Let sleeping rams lie" | :noon
  island        | "Semi-final"    | "Millilækja"    | "There and back"        | :evening
  final         | "The Final"     | "Stóra-Burst"   | "The Great Gable"       | :aurora
}

pub fn Round.plan(self) -> Plan {
  match self {
    :brook => Plan(
      [3, 2, 2],
      [
        "..www~www_w*.",
        "Swwww~www_ww.",
      ],
    )
    :halfpipe => Plan(
      [3, 3],
      [
        "wwwww_ww*ww",
        "S.w.w_wwwww",
      ],
    )
    :smokehouse => Plan(
      [4, 3],
      [
        "www.www~wwCww",
        "S.wwwww~wC*ww",
      ],
    )
    :kitchens => Plan(
      [4, 2, 2],
      [
        "wwwwwww_wCw~.w.",
        "w..wwww_.Cw~www",
        "S..ww.._wCw~.*w",
      ],
    )
    :rivals => Plan(
      [3, 4, 3],
      [
        ".wRww_w.wwwww~w.www",
        "Sww.._Rw.www.~ww*.w",
      ],
    )
    :island => Plan(
      [3, 4, 3],
      [
        "....w~.w.wwww~.wwww",
        "w...w~...w...~wwC.w",
        "www.R~ww.Sw..~wR*.w",
      ],
    )
    :final => Plan(
      [2, 5, 3, 2],
      [
        "w.w_....wwww.~..www~.w.",
        "www_..wSwC..w~..w..~w*.",
        "ww._....ww...~..Cw.~R..",
      ],
    )
  }
}

// The build solves every farm for this, and so stops at one that can't be grazed clean.
const perfect_scores = Round.all.map(solve)

fn solve(round: Round) -> Int {
  claim any route: List<Direction> {
    is_shortest_win(round.farm(), opening_position(round.farm()), route) and route.size == result
  }

  round.new_attempt().best_route.size
}

pub fn Round.farm(self) -> Farm { @plan().farm() }

pub fn Round.new_attempt(self) -> Attempt {
  claim result.farm == @farm() and result.turns.is_empty()

  attempt.begin(@plan()) else panic("every farm has to have a way to be grazed clean")
}

// The fewest moves in which the farm can be grazed clean.
pub fn Round.perfect_score(self) -> Int { perfect_scores[Int(self)] }

pub fn Round.next(self) -> Round? { Round.all.get(Int(self) + 1) }
