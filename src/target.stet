// Starts the simulator for one plan.
import exec
import ./campaign { Plan }

// A tree is a new process group that only counts as ended once all of its processes are gone, even
// any that left the group. It also ends with this program, however that's stopped.
pub fn start(simulator: Setting, plan: Plan) -> exec.StartResult {
  fault = exec.any_argument(plan.fault.name)
  duration = exec.any_argument(plan.duration_text())
  options = exec.Start { output: :pipe, error: :pipe, group: :tree(0s) }
  exec.start("{simulator} {fault} {duration} {plan.seed}", options)
}

// A hung target gets no chance to ignore its signal.
pub const kill_at_once = exec.StopOptions { signal: :kill, grace: 0s }
