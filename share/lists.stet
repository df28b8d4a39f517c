// Other people can make some lists as long as they like. So a screen asks for this many of the
// newest rows, and for as many again each time that someone wants more.

pub const task_rows_at_a_time = 25
pub const invitations_at_a_time = 5

// Each of the home screen's lists of tasks has at most this many from a project.
pub const home_tasks_per_project = 25
