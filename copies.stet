// Grows, shrinks and moves the set of sites that hold each object in a tree network, to suit the
// reads and writes that each site sees.

pub module

import ./core/network

pub type Link = network.Link
pub type NetworkError = network.NetworkError
