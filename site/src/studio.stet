// The poster that's being made.
import ./rules/design { first_design }
import ./rules/show { Show }

pub var design = first_design()
pub live show = Show(@design)
