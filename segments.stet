// A segmented memory without pages.

pub module

import ./descriptors

pub type Segment = descriptors.Segment
pub type Descriptor = descriptors.Descriptor
