// The rival sheep, who have had their turns already, and where a score places among them.
import fields

// Each rival always takes the same number of moves more than a perfect round.
table Rival | sheep: Str | note: Str                    | extra_moves: Int {
  mora      | "Móra"     | "Reigning champion"          | 2
  golsa     | "Golsa"    | "Afraid of heights"          | 8
  surtla    | "Surtla"   | "Stopped to stare at a wall" | 20
}

pub data Standing { place: Int, sheep: Text, note: Text, moves: Int }
pub Standing is fields.Fields

pub table Prize | label: Str {
  gold          | "Gold"
  silver        | "Silver"
  bronze        | "Bronze"
  rosette       | "A rosette"
}

// Her best score once she has finished in this many moves.
pub fn better_score(moves: Size, best: Size?) -> Size { min(moves, best else moves) }

// A tie goes to Sóley, on artistic merit.
pub fn prize(moves: Int, perfect: Int) -> Prize {
  claim if moves == perfect { result == :gold }

  Prize.all[Rival.all.count(rival => perfect + rival.extra_moves < moves)]
}

pub fn standings(moves: Int, perfect: Int) -> List<Standing> {
  // Nobody is placed above a sheep who took fewer moves, and her prize is the one for her place.
  claim result.size == Rival.all.size + 1 and every i, row in result { row.place == i + 1 }
  claim every i in 1..result.size { result[i - 1].moves <= result[i].moves }
  claim result.get(Int(prize(moves, perfect))) is some(row)
    and row.sheep == "Sóley"
    and row.moves == moves

  // She wins a tie.
  claim every above in 0..Int(prize(moves, perfect)) { result[above].moves < moves }

  note = if moves == perfect { "A perfect round" } else { "{moves - perfect} over perfect" }
  var rows: List<Standing> = [Standing { place: 0, sheep: "Sóley", note, moves }]
  for rival in Rival.all {
    rows.push(Standing {
      place: 0,
      sheep: rival.sheep,
      note: rival.note,
      moves: perfect + rival.extra_moves,
    })
  }

  // The sort is stable, so she stays ahead of a rival with the same score.
  rows.sort_by(row => row.moves)
  for index in 0..rows.size { rows[index].place = index + 1 }
  rows
}

// Taking fewer moves never wins her a lesser prize.
pub proof fn fewer_moves_never_hurt(fewer: Size, more: Size, perfect: Size) {
  require fewer <= more

  claim Int(prize(fewer, perfect)) <= Int(prize(more, perfect))
}
