// The interrupt pipeline. Every event enters the urgent kernel's stage, and when its handler there
// has finished, it may be passed on to the ordinary kernel's stage. The ordinary kernel can't reach
// the hardware's mask. It only has a flag, which holds events back in its own stage.
import ./backlog { Backlog, Line }
import ./kernel { Kernel, PerKernel }

// A kernel's handlers run one at a time. `running` is the line of the one that has begun.
pub data Stage { waiting: Backlog, running: Line? = none }

pub type Pipeline { pub readonly stages: PerKernel<Stage>, pub readonly is_masked: Bool = false }

pub fn Pipeline.new(line_count: Size) -> Pipeline {
  claim every kernel: Kernel, line: Line { result.owed(kernel, line) == 0 }

  stage = Stage { waiting: Backlog(line_count) }
  Pipeline { stages: PerKernel { urgent: stage, ordinary: stage } }
}

// How many events on a line have reached a kernel, and not had their handler started.
pub spec fn Pipeline.owed(self, kernel: Kernel, line: Line) -> Int {
  @stages.of(kernel).waiting.count(line)
}

// Gives an event from the hardware to the urgent kernel.
pub fn Pipeline.raise(edit self, line: Line) {
  claim every kernel: Kernel, other: Line {
    @owed(kernel, other)
      == (old self).owed(kernel, other) + Int(kernel == :urgent and other == line)
  }

  @stages.urgent.waiting.post(line)
}

// Sets or clears the ordinary kernel's flag, and does nothing else.
pub fn Pipeline.set_masked(edit self, is_masked: Bool) {
  claim @is_masked == is_masked and identical(@stages, old @stages)

  @is_masked = is_masked
}

// Returns the line of the handler that a kernel is running, or else of the one that it should
// start.
pub fn Pipeline.due(self, kernel: Kernel) -> Line? {
  // The flag never hides an event from the urgent kernel, and only the flag hides one at all.
  claim every line: Line {
    if @owed(kernel, line) > 0 and (kernel == :urgent or not @is_masked) { result is not none }
  }

  stage = @stages.of(kernel)
  if stage.running is some(line) { return line }
  if kernel == :ordinary and @is_masked { return none }
  stage.waiting.next()
}

// Begins the handler for one of the events that wait on a line.
pub fn Pipeline.start(edit self, kernel: Kernel, line: Line) {
  edit stage = @stages.of(kernel)
  stage.waiting.remove_one(line)
  stage.running = line
}

// Ends a kernel's handler.
pub fn Pipeline.finish(edit self, kernel: Kernel) { @stages.of(kernel).running = none }

// Gives the ordinary kernel an event that the urgent one has handled.
pub fn Pipeline.pass_on(edit self, line: Line) { @stages.ordinary.waiting.post(line) }
