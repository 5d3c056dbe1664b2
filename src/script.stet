// What a script describes: a computer's interrupts, and the tasks that they wake.
import ./backlog { Line }
import ./kernel { Kernel, PerKernel }
import ./nanos { Nanos }

// A task's position in `Script.tasks`. Lower ones run first.
pub type TaskId = Size

// An interrupt's position in `interrupts` is its line.
pub data Script { interrupts: List<Interrupt>, tasks: List<Task> }

pub data Interrupt {
  name: Text,
  handler_time: PerKernel<Nanos?>,  // none if that kernel has no handler for it
  timer: Timer?,
  wakes: PerKernel<List<TaskId>> = PerKernel { urgent: [], ordinary: [] },
}

pub data Timer { first: Nanos, period: Nanos } where period > 0

// A task runs its steps once for each event on its line. Such a run is a job.
pub data Task {
  name: Text,
  home: Kernel,
  line: Line,
  priority: Int,
  deadline: Nanos?,
  steps: List<Step> = [],  // The last one is an `end`, and no other is.
}

// `call` is how a report names the step.
pub data Step { action: Action, call: Text, line_number: Int }

pub type Action = compute(Nanos) | service(Kernel, Nanos) | mask | unmask | end

// Returns the kernel that a task has to be in for this action, or none if either will do. At its
// end a task waits for its next event, which is a service of its home kernel.
pub fn Action.kernel(self, home: Kernel) -> Kernel? {
  match self {
    :compute(_) => none
    :service(kernel, _) => kernel
    :mask | :unmask => Kernel.ordinary
    :end => home
  }
}
