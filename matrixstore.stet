// Moves matrices among full, triangular, symmetric, banded and diagonal storage, and finds out
// which of those their entries permit.

pub module

import ./layouts

pub type Shape = layouts.Shape
pub type Band = layouts.Band
pub type Half = layouts.Half
pub type Order = layouts.Order
pub type BandOrder = layouts.BandOrder
pub type Layout = layouts.Layout
