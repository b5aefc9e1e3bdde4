// A segmented memory without pages.

pub module

import ./descriptors
import ./layout

pub type Segment = descriptors.Segment
pub type Descriptor = descriptors.Descriptor
pub type Block = layout.Block
