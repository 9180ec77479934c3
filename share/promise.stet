// A promise, and what a set of promises adds up to.
import fields

// A form shows the message that follows each `where`.
pub type Title = Text
  where not it.is_blank() and it.char_count() <= 120, "Name the task, in up to 120 characters."

pub type Points = Int where 1 <= it <= 100, "Choose a whole number of points, from 1 to 100."
pub type Note = Text where it.char_count() <= 500, "Keep the note to 500 characters."

// Why a promise was missed. It's a fixed list so that the reasons can be counted.
pub table Reason | label: Str {
  underestimated | "Bigger than I thought"
  blocked        | "Waiting on someone else"
  interrupted    | "Urgent work came up"
  reprioritized  | "Priorities changed"
  unclear        | "The task wasn't clear"
  away           | "I was away"
  other          | "Something else"
}

// There's no "half done". A promise that's still `unfinished` when its week closes is a miss whose
// owner owes a reason.
pub type Progress = unfinished | finished | explained(Reason)

pub fn Progress.reason(self) -> Reason? {
  if self is :explained(reason) { reason } else { none }
}

pub data Promise { owner_id: Text, title: Title, points: Points, progress: Progress = :unfinished }

pub type Stage = planning | locked | closed

pub data Tally { made: Int = 0, kept: Int = 0, promised: Int = 0, delivered: Int = 0 }

pub Tally is fields.Fields

// `made` and `kept` count promises, and `promised` and `delivered` count their points.
pub fn Tally.of(promises: [Promise]) -> Tally {
  claim result.made == promises.size
  claim result.kept == promises.count(promise => promise.progress is :finished)
  claim result.promised == promises.sum(promise => promise.points)
  claim result.delivered
    == promises.sum(promise => if promise.progress is :finished { promise.points } else { 0 })

  // Nobody is credited with more than they promised, or with anything if they finished nothing.
  claim 0 <= result.delivered <= result.promised
  claim if result.kept == 0 { result.delivered == 0 }

  finished = promises.filter(promise => promise.progress is :finished)
  Tally {
    made: promises.size,
    kept: finished.size,
    promised: promises.sum(promise => promise.points),
    delivered: finished.sum(promise => promise.points),
  }
}

// The share of promises that were kept. It's rounded down, so that 100 means all of them.
pub fn Tally.percent_kept(self) -> Int {
  claim if @kept >= 0 and @made > 0 { result * @made <= @kept * 100 < (result + 1) * @made }
  claim if 0 <= @kept < @made { result < 100 }
  claim if @made == 0 { result == 0 }

  if @made == 0 { 0 } else { @kept * 100 / @made }
}

test "only a finished task earns its points" {
  promises = [
    Promise { owner_id: "ann", title: "Done", points: 3, progress: :finished },
    Promise { owner_id: "ann", title: "Nearly done", points: 5 },
    Promise { owner_id: "ann", title: "Stuck", points: 2, progress: :explained(:blocked) },
  ]
  expect Tally.of(promises) == Tally { made: 3, kept: 1, promised: 10, delivered: 3 }
  expect Tally.of([]) == Tally {}
}
