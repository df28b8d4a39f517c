// Adding up a project's hours, and the proof that its four figures agree.
import ../share/hours { Hours }
import ./access { Teammate }
import ./lookup { project_in }
import ./rules
import ./state { Key, State }
import ./sums
import ./task { Task }

pub data Budget { total: Hours, spent: Hours, allotted: Hours, reserve: Hours }

// The four figures add up, and each is what's saved for this project, or a sum over all its tasks.
pub spec fn Budget.is_right(self, db: State, project_id: Str) -> Bool {
  @spent + @allotted + @reserve == @total
    and project_in(db, project_id) is some(saved)
    and @total == saved.total
    and @reserve == saved.reserve
    and @spent.units == sums.total(db.tasks, project_id, spent_on)
    and @allotted.units == sums.total(db.tasks, project_id, allotted_to)
}

pub spec fn spent_on(task: Task) -> Int { task.spent.units }

pub spec fn allotted_to(task: Task) -> Int {
  if task.status is :finished | :dropped { 0 } else { task.ceiling.units - task.spent.units }
}

spec fn committed_to(task: Task) -> Int { spent_on(task) + allotted_to(task) }

// The store's rule is about a sum over every project's tasks. This says it of one project's.
pub proof fn every_hour_is_counted(db: State, project_id: Str) {
  require rules.is_valid(db)
  claim if project_in(db, project_id) is some(saved) {
    sums.total(db.tasks, project_id, spent_on) + sums.total(db.tasks, project_id, allotted_to)
      == saved.total.units - saved.reserve.units
  }

  prove rules.unaccounted(db, project_id) == 0
  prove sums.total(db.tasks, project_id, committed_to)
    == sums.total(db.tasks, project_id, spent_on) + sums.total(db.tasks, project_id, allotted_to)
  prove sums.total(db.tasks, project_id, committed_to)
    == db.tasks.sum(row => if row.owner == project_id { rules.spent_and_allotted(row) } else { 0 })
}

pub data TaskTotals { spent: Hours = 0.0, allotted: Hours = 0.0, unfunded: Hours = 0.0 }

// This holds one task at a time, however many there are.
pub fn totals_of(db: State, me: Teammate) -> TaskTotals {
  claim if sums.are_under_their_owners(db.tasks.contents()) {
    result.spent.units == sums.total(db.tasks, me.project_id(), spent_on)
      and result.allotted.units == sums.total(db.tasks, me.project_id(), allotted_to)
  }

  var totals = TaskTotals {}
  spec var uncounted = db.tasks.contents()
  for row in db.tasks.all().under(me.project_id()) {
    invariant totals.spent.units + sums.total_in(uncounted, me.project_id(), spent_on)
      == sums.total(db.tasks, me.project_id(), spent_on)
    invariant totals.allotted.units + sums.total_in(uncounted, me.project_id(), allotted_to)
      == sums.total(db.tasks, me.project_id(), allotted_to)
    invariant every key: Key {
      is_counted = key.0 == me.project_id() and not _rest.rows_left().has(key)
      identical(uncounted.get(key), if is_counted { none } else { db.tasks.row(key) })
    }

    spec uncounted = uncounted.without(row.key())
    if me.look_inside(row.value()) is some(task) {
      totals.spent += task.spent
      totals.allotted += task.allotted()
      totals.unfunded += task.unfunded
    }
  }

  totals
}
