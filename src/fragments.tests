import tasks
import ./samples

// Every other writer waits while a find is checked.
test "checking a find takes far less memory than a copy of its template" {
  stored = state.with_template("giant", samples.giant())
  tasks.isolated(limits: tasks.Limits { memory: 256 << 10 }, () => {
    check_fits(stored, state.fragment_of("giant", "femur"))
  })
}
