// Writes timed operations as trace viewer events. Overlapping work goes on extra tracks, so that
// every track nests and every arrow attaches to the spans that it links.

pub module

import ./src/recording as input

pub type Recording = input.Recording
pub type Span = input.Span
pub type Link = input.Link
pub type Problem = input.Problem
