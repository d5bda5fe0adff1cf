// Adjusts the cycle and each phase's turn, for a server that loses time whenever it switches.

pub module

import ./layout
import ./planning

pub type Phase = layout.Phase
pub type SetupError = layout.SetupError
pub type Plan = planning.Plan
