// Everything that the commentators say. Ásgeir calls the action, and Þórdís has seen it all before.
//
// They speak only through `exchange`, and only the lines in `lament` may say that she can't finish.
import ./rules/attempt { Attempt }
import ./rules/farm { Farm, Obstacle }
import ./rules/farmer { Choice, is_shortest_finish }
import ./rules/feats
import ./rules/moves { Move }
import ./rules/season { Round }
import ./rules/story { Defeat, Play }
import ./rules/venue { Venue }
import ./shots { Shot }

// His line, and then hers.
pub type Exchange = (Text, Text)

pub fn exchange(venue: Venue, attempt: Attempt, shot: Shot) -> Exchange {
  spec has_chances = attempt.has_chances()
  spec is_in_suspense =
    shot is :reviewing(_) or (shot is :moving(move) and move.travel is :slide(_))

  // Whatever is on air, they give up on her only when no route finishes. When none does, they say
  // so, except while she's sliding or under review.
  claim before lament(_, _, _) { not has_chances }
  claim if not has_chances and not is_in_suspense {
    any lament(_, _, _) returned words { result == words }
  }

  // They give no false hope, and a hint is the first move and the length of a shortest finish.
  claim before reprieve(_) { has_chances }
  claim before call(_, _, _) { has_chances }
  claim before plea(_) { has_chances and attempt.can_call_farmer() }
  claim before advice(choice, moves_left) {
    attempt.route() is some(route)
      and is_shortest_finish(attempt.farm, attempt.situation(), route)
      and route.first() == choice
      and route.size == moves_left
  }

  // They celebrate only a roof that's clean.
  claim before ovation(_) { attempt.is_won() }
  claim before highlight(_, _, _) { attempt.is_won() }

  cue = attempt.turns.size
  match (shot, attempt.route()) {
    // They don't give away how a slide ends.
    (:moving(move), _) if move.travel is :slide(_) => held_breath(cue)
    (:reviewing(_), _) => under_review(cue)
    (:refusing(obstacle), some(_)) => refusal(obstacle)
    (:advising(_), some(route)) if not route.is_empty() => advice(route[0], route.size)
    (:overturned(_), some(route)) if route.first() is some(:step(_)) => reprieve(cue)
    (:replaying(number, move), _) if attempt.is_won() => highlight(attempt.farm, number, move)
    else => commentary(venue, attempt)
  }
}

fn commentary(venue: Venue, attempt: Attempt) -> Exchange {
  // Each farm starts at a different place in the lists, so that the jokes last.
  number = if venue is :season(round) { Int(round) } else { attempt.farm.terrain.tuft_count }
  cue = attempt.turns.size + 13 * number
  weight = attempt.last_move().map(weigh) else ""
  match story.topic(attempt) {
    :welcome => if venue is :season(round) { welcome(round) } else { guest_welcome(venue.place()) }
    :play(play) => call(play, attempt.turns[attempt.turns.size - 1].move, cue)
    :needs_farmer(obstacle) => plea(obstacle)
    :clean => ovation(weight)
    :chances_gone(defeat) => lament(defeat, cue, weight)
  }
}

table welcome(round: Round) -> Exchange {
  :brook      => ("Good morning. This is Sóley, and she means to eat every green square.", "Arrow keys, or tap a square beside her. And she can't swim.")
  :halfpipe   => ("Twin roofs. If she steps uphill onto bare earth, she slides from up there.", "So she can gain a row on every pass. We call it the half-pipe.")
  :smokehouse => ("A chimney, two rows up the far side. They're smoking lamb in there.", "Nobody tell her. In the front lane, fall two and she's in it. Fall three and she's over.")
  :kitchens   => ("Light drizzle, and a whole ridge of chimneys. There's no way round.", "Then it's over the top. And she should finish this side first.")
  :rivals     => ("Two former champions are still on the course, asleep since the autumn.", "She may go over a ram. She may not land on one.")
  :island     => ("She starts between two streams, with grass on both sides.", "Wherever she goes first, she'll need to eat herself a way back.")
  :final      => ("The Final. Under the northern lights, the tallest turf roof in Iceland.", "A four-row drop, Ásgeir. I've put my knitting down.")
}

fn guest_welcome(name: Str) -> Exchange {
  (
    "An exhibition round at {name}, by kind permission of the builder.",
    "The roof inspector has signed for it. From the ground.",
  )
}

// A sentence to add to his line, with a space before it. It's empty if she ate nothing.
fn weigh(move: Move) -> Text {
  if not move.is_mouthful() { return "" }
  " {31 + (7 * move.to.square.row + 11 * move.to.square.lane).floor_mod(23)} grams."
}

fn call(play: Play, move: Move, cue: Int) -> Exchange {
  drop = feats.drop_of(move)
  speed = feats.top_speed(drop).to_fixed(1)
  (his, hers) = match play {
    :bite => (pick(bites, cue), pick(verdicts, cue))
    :ridge_bite => ("Off the ridge, with level footing.", pick(ridge_verdicts, cue))
    :opens_run =>
      ("That opens a run. One step onto bare slope and she's away.", pick(run_verdicts, cue))
    :one_left => ("Her last mouthful but one.", "I can't watch. Tell me if she chews.")
    :stroll => ("She walks. She does not eat.", pick(stroll_verdicts, cue))
    :caught => ("She slips, and the grass catches her. She eats it.", "No gratitude at this level.")
    :skid => ("A slither, and a bump.", pick(skid_verdicts, cue))
    :small_slide => ("One down, one up. Just a little one.", pick(small_verdicts, cue))
    :big_slide =>
      ("{drop} rows down, {drop} rows up, and {speed} through the valley.", pick(big_verdicts, cue))
    :overshoot =>
      ("{drop} rows down, {speed} through the valley, and over the ridge.", pick(big_verdicts, cue))
    :clears_chimney =>
      ("Over the chimney. Oh, that is magnificent.", "Lightly smoked, and still in the contest.")
    :clears_ram => ("Clean over the ram, and he never stirred.", "He'll read about it tomorrow.")
    :buttercup => ("The buttercup. She has the buttercup.", pick(buttercup_verdicts, cue))
    :carried => ("The farmer. Under one arm, and back where she stood.", pick(farmer_verdicts, cue))
  }

  (his + weigh(move), hers)
}

fn ovation(weight: Str) -> Exchange {
  ("Clean. The roof is clean. I may have to raise my voice.{weight}", "Don't, Ásgeir.")
}

fn lament(defeat: Defeat, cue: Int, weight: Str) -> Exchange {
  match defeat {
    :just_now => (
      "Oh. Oh, no.{weight} With that, her chances are gone.",
      "I've been through every route. It has to go to review.",
    )
    :earlier => ("Her chances are gone, but she carries on.{weight}", pick(consolations, cue))
    :lifted_in_vain =>
      ("The farmer lifts her out, but her chances are gone.", "Lovely sweater, all the same.")
    :stuck(:chimney) => ("She's in the chimney. Her chances are gone.", "So is the family's lunch.")
    :stuck(:ram) => (
      "She has landed on a former champion. Her chances are gone.",
      "He's still asleep. What a professional.",
    )
    :stuck(:stream) => ("She's in the stream. Her chances are gone.", "And that's hand wash only.")
    :stuck(:hay) =>
      ("Right off the farm and into the hay. Her chances are gone.", "Marvelous distance, though.")
  }
}

table plea(obstacle: Obstacle) -> Exchange {
  :chimney => ("She's in the chimney. It isn't over, if someone calls the farmer.", "He'll have noticed. The kitchen's full of smoke.")
  :ram     => ("She has landed on a former champion. The farmer could still save this.", "If he can tell which wool is which.")
  :stream  => ("She's in the stream. It isn't over, if someone calls the farmer.", "Quickly, before she shrinks.")
  :hay     => ("Right off the farm and into the hay. The farmer could still save this.", "He's looking for his other boot.")
}

fn held_breath(cue: Int) -> Exchange {
  (pick(["There she goes…", "She's away…", "Oh, hello…", "The hooves have gone…"], cue), "…")
}

fn advice(choice: Choice, moves_left: Int) -> Exchange {
  deed = if choice is :step(direction) { "step {direction.name}" } else { "call the farmer" }
  (
    "What would you do here, Þórdís?",
    "I'd {deed}. It can be done in {moves_left.with_noun("more move", "more moves")}.",
  )
}

fn under_review(cue: Int) -> Exchange {
  ("We're going upstairs to the video referee.", pick(review_verdicts, cue))
}

fn reprieve(cue: Int) -> Exchange {
  ("Overturned. And from here, she can still eat the lot.", pick(reprieve_verdicts, cue))
}

// Ordinary moves go by too fast to talk about, so they share one line.
fn highlight(farm: Farm, number: Int, move: Move) -> Exchange {
  if move.is_lift() {
    return ("Move {number}, and here's the farmer.", "Textbook. Bends at the knees.")
  }

  if feats.is_crash(farm, move) {
    return (
      "Move {number}, in slow motion. Some viewers may wish to look away.",
      "She's owned up to it. That takes character.",
    )
  }

  if not feats.is_big_slide(move) {
    return (
      "Let's see that meal again, bite for bite.",
      "They'll be showing this to lambs for years.",
    )
  }

  (_, verdict) = call(story.describe(farm, move), move, number + 1)
  ("Move {number}, in slow motion. A drop of {feats.drop_of(move)}. Watch the ears.", verdict)
}

// The video referee's decision on the moves that were taken back. A lift needs none, since
// taking one back leaves her stuck, and the banner says that instead.
pub fn ruling(struck: [Move]) -> Text {
  [move] = struck else return "{struck.size} moves struck out"
  if move.travel is :skid | :slide(_) { return "No slide" }
  if move.is_mouthful() { "No bite" } else { "No step" }
}

table refusal(obstacle: Obstacle) -> Exchange {
  :hay     => ("She looks over the edge.", "There's nothing for her down there but grass.")
  :stream  => ("She won't put a hoof in that stream.", "She'd skim it, if she slid down a bare slope.")
  :chimney => ("She considers the chimney. It's warm.", "Round it or over it. Never through.")
  :ram     => ("She nudges the ram. Nothing.", "He won three titles like that.")
}

fn pick(lines: [Str], cue: Int) -> Text { lines[cue % lines.size] }

const bites = [
  "She takes it cleanly.",
  "A thoughtful mouthful.",
  "Head down, and it's gone.",
  "Roots and all.",
  "In from the left side of the mouth.",
  "A short backswing, and through.",
  "Some clover in that one.",
  "You could hear that from here.",
  "No hesitation at all.",
  "She sniffs. She commits.",
  "Straight from the textbook.",
]

const verdicts = [
  "She's chewing clockwise today.",
  "And look what it leaves. Slick as a cod.",
  "Her mother would have left that one.",
  "You can't coach that.",
  "The first stomach will be pleased.",
  "We saw the same bite in 1987. Different sheep.",
  "She's thinking of nothing, Ásgeir. It's her great strength.",
  "That was somebody's insulation.",
  "Lovely still ears.",
  "I'd have said a gram more.",
  "The Faroese judge is writing something down.",
  "She wintered at altitude. On the shed.",
  "People forget that she has no upper front teeth.",
  "It's a game of four stomachs.",
  "Notes of moss, and a long finish.",
  "The farmer has come to the window.",
  "She's taking it one roof at a time.",
  "Quieter, Ásgeir. She can hear you.",
  "That's why she's seeded first.",
]

const ridge_verdicts = [
  "A ridge is never slippery, even bare.",
  "Wind-dried. Quite a delicacy.",
  "You can see Greenland from there. She isn't looking.",
  "The man who laid that turf is in tears.",
  "A summit, and no oxygen.",
]

const run_verdicts = [
  "The dotted line shows where she'd land.",
  "She has eaten her own piste.",
  "The question is whether it's too soon.",
]

const stroll_verdicts = ["Mind games.", "The crowd respects it.", "Digestion is part of the sport."]

const skid_verdicts = [
  "No valley, no distance.",
  "She'll say that she meant it.",
  "No marks for style.",
]

const small_verdicts = [
  "A commuter's slide.",
  "Tidy.",
  "It isn't always about the speed gun.",
  "Barely a ripple in the wool.",
]

const big_verdicts = [
  "Like a cloud thrown down a staircase.",
  "Her expression never changed.",
  "I've spilled my coffee.",
  "Newton would have wept.",
  "And she was still chewing.",
]

const buttercup_verdicts = [
  "Mildly poisonous, of course. But what a moment.",
  "She's named after it, you know.",
  "Eleven months it grew there.",
]

const farmer_verdicts = [
  "I knitted that sweater. He has never thanked me.",
  "He only does it once. He has a back.",
  "Not a word between them. There never is.",
]

const consolations = [
  "It's just lunch now.",
  "Somebody should tell her.",
  "The review booth is open.",
]

const review_verdicts = [
  "He has nine angles, and he'll use them all.",
  "Never pleasant, watching it come back out.",
  "Was the whole of the lip over the line?",
  "The crowd has stopped chewing.",
]

const reprieve_verdicts = [
  "It never happened.",
  "Justice, of a kind.",
  "She has already forgotten. She forgets most things.",
  "In my day, eaten was eaten.",
]
