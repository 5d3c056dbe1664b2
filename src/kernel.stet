pub type Kernel = urgent | ordinary

// One value for each kernel.
pub data PerKernel<T> { urgent: T, ordinary: T }

pub fn PerKernel.of(self, kernel: Kernel) -> edit T {
  match kernel {
    :urgent => @urgent
    :ordinary => @ordinary
  }
}
