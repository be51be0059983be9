// The lists that the kernels work in.
import ./floats { set_size }
import ./layout { Layout }

// Each list has one step after another, in the order of a layout's slots. A thread keeps one pair
// for all of its work, so that they stay in its core's cache, and fills them before each use.
pub data Slots { loads: List<F64> = [], unknowns: List<F64> = [] }

pub fn Slots.resize(edit self, layout: Layout, steps: Size) {
  set_size(edit @loads, steps * layout.slots())
  set_size(edit @unknowns, steps * layout.slots())
}
