// The interrupt pipeline. Every event enters the urgent kernel's stage, and when its handler there
// has finished, it may be passed on to the ordinary kernel's stage. The ordinary kernel can't reach
// the hardware's mask. It only has a mask of its own, which holds events back in its own stage.
import ./backlog { Backlog }
import ./kernel { Kernel, PerKernel }
import ./script { InterruptId, Mask }

// A kernel's handlers run one at a time. `running` is the interrupt of the one that has begun.
pub data Stage { waiting: Backlog, running: InterruptId? = none }

pub type Pipeline { pub readonly stages: PerKernel<Stage>, pub readonly mask: Mask? = none }

pub fn Pipeline.new(interrupt_count: Size) -> Pipeline {
  claim every kernel: Kernel, interrupt: InterruptId { result.owed(kernel, interrupt) == 0 }

  stage = Stage { waiting: Backlog(interrupt_count) }
  Pipeline { stages: PerKernel { urgent: stage, ordinary: stage } }
}

// How many of an interrupt's events have reached a kernel, and not had their handler started.
pub spec fn Pipeline.owed(self, kernel: Kernel, interrupt: InterruptId) -> Int {
  @stages.of(kernel).waiting.count(interrupt)
}

// Gives an event from the hardware to the urgent kernel.
pub fn Pipeline.raise(edit self, interrupt: InterruptId) {
  claim every kernel: Kernel, other: InterruptId {
    @owed(kernel, other)
      == (old self).owed(kernel, other) + Int(kernel == :urgent and other == interrupt)
  }

  @stages.urgent.waiting.post(interrupt)
}

// Sets or clears the ordinary kernel's mask, and does nothing else.
pub fn Pipeline.set_mask(edit self, mask: Mask?) {
  claim @mask == mask and identical(@stages, old @stages)

  @mask = mask
}

// Whether the mask keeps an interrupt's ordinary handler from starting.
pub fn Pipeline.holds_back(self, interrupt: InterruptId) -> Bool {
  match @mask {
    none => false
    some(:all) => true
    some(:only(named)) => named == interrupt
  }
}

// Returns the interrupt whose handler a kernel is running, or else should start.
// As a call, this would slow every run by a twentieth.
pub inline fn Pipeline.due(self, kernel: Kernel) -> InterruptId? {
  // The mask never hides an event from the urgent kernel, and only the mask hides one at all.
  claim every interrupt: InterruptId {
    if @owed(kernel, interrupt) > 0 and (kernel == :urgent or not @holds_back(interrupt)) {
      result is not none
    }
  }

  stage = @stages.of(kernel)
  if stage.running is some(interrupt) { return interrupt }
  if kernel == :urgent { return stage.waiting.pending.lowest() }
  match @mask {
    none => stage.waiting.pending.lowest()
    some(:all) => none
    some(:only(interrupt)) => stage.waiting.pending.lowest_except(interrupt)
  }
}

// Begins the handler for one of an interrupt's waiting events.
pub fn Pipeline.start(edit self, kernel: Kernel, interrupt: InterruptId) {
  edit stage = @stages.of(kernel)
  stage.waiting.remove_one(interrupt)
  stage.running = interrupt
}

// Ends a kernel's handler.
pub fn Pipeline.finish(edit self, kernel: Kernel) { @stages.of(kernel).running = none }

// Gives the ordinary kernel an event that the urgent one has handled.
pub fn Pipeline.pass_on(edit self, interrupt: InterruptId) {
  @stages.ordinary.waiting.post(interrupt)
}
