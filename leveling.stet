// Evens out whole units across a network in which only linked nodes can exchange them.

pub module

import ./network

pub type Node = network.Node
pub type Link = network.Link
pub type Problem = network.Problem
