import widgets/toasts
import ./entry { Problem }

// Shows a problem that no form is open to show.
pub fn report(problem: Problem) { toasts.show(problem.message, kind: :error) }
