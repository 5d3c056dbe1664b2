// The interrupt pipeline. Every event enters the urgent kernel's stage, and when its handler there
// has finished, it may be passed on to the ordinary kernel's stage. The ordinary kernel can't reach
// the hardware's mask. It only has a mask of its own, which holds events back in its own stage.
import ./backlog { Backlog, Line }
import ./kernel { Kernel, PerKernel }

// A kernel's handlers run one at a time. `running` is the line of the one that has begun.
pub data Stage { waiting: Backlog, running: Line? = none }

// The lines whose ordinary handlers may not start.
pub type Mask = all | only(Line)

pub type Pipeline { pub readonly stages: PerKernel<Stage>, pub readonly mask: Mask? = none }

pub fn Pipeline.new(line_count: Size) -> Pipeline {
  claim every kernel: Kernel, line: Line { result.owed(kernel, line) == 0 }

  stage = Stage { waiting: Backlog(line_count) }
  Pipeline { stages: PerKernel { urgent: stage, ordinary: stage } }
}

// How many events on a line have reached a kernel, and not had their handler started.
pub spec fn Pipeline.owed(self, kernel: Kernel, line: Line) -> Int {
  @stages.of(kernel).waiting.count(line)
}

// Gives an event from the hardware to the urgent kernel.
pub fn Pipeline.raise(edit self, line: Line) {
  claim every kernel: Kernel, other: Line {
    @owed(kernel, other)
      == (old self).owed(kernel, other) + Int(kernel == :urgent and other == line)
  }

  @stages.urgent.waiting.post(line)
}

// Sets or clears the ordinary kernel's mask, and does nothing else.
pub fn Pipeline.set_mask(edit self, mask: Mask?) {
  claim @mask == mask and identical(@stages, old @stages)

  @mask = mask
}

// Whether the mask keeps a line's ordinary handler from starting.
pub fn Pipeline.holds_back(self, line: Line) -> Bool {
  match @mask {
    none => false
    some(:all) => true
    some(:only(named)) => named == line
  }
}

// Returns the line of the handler that a kernel is running, or else of the one that it should
// start. As a call, this would slow every run by a twentieth.
pub inline fn Pipeline.due(self, kernel: Kernel) -> Line? {
  // The mask never hides an event from the urgent kernel, and only the mask hides one at all.
  claim every line: Line {
    if @owed(kernel, line) > 0 and (kernel == :urgent or not @holds_back(line)) {
      result is not none
    }
  }

  stage = @stages.of(kernel)
  if stage.running is some(line) { return line }
  if kernel == :urgent { return stage.waiting.next() }
  match @mask {
    none => stage.waiting.next()
    some(:all) => none
    some(:only(line)) => stage.waiting.next_except(line)
  }
}

// Begins the handler for one of the events that wait on a line.
pub fn Pipeline.start(edit self, kernel: Kernel, line: Line) {
  edit stage = @stages.of(kernel)
  stage.waiting.remove_one(line)
  stage.running = line
}

// Ends a kernel's handler.
pub fn Pipeline.finish(edit self, kernel: Kernel) { @stages.of(kernel).running = none }

// Gives the ordinary kernel an event that the urgent one has handled.
pub fn Pipeline.pass_on(edit self, line: Line) { @stages.ordinary.waiting.post(line) }
