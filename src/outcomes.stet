// How a promise turned out, which only its owner can say.
import server/backend { Tx }
import ./access
import ./state { State }

export mutation set_finished(
  edit db: State,
  edit tx: Tx,
  task_id: Text,
  week: Int,
  is_finished: Bool,
) {
  access.check_locked(db, week)
  var promise = access.own_promise(db, tx.user_id, (week, task_id))
  if is_finished == (promise.progress is :finished) { return }
  promise.progress = if is_finished { :finished } else { :unfinished }
  db.promises.put((week, task_id), promise)
}
