// A store that logs each transaction either as its command or as its results.

pub module

import ./commands
import ./disks
import ./spans

pub type Denominator = commands.Denominator

pub type Command = commands.Command
pub type Refusal = commands.Refusal
pub type Span = spans.Span
pub type SimulatedDisk = disks.SimulatedDisk
pub type PowerLost = disks.PowerLost
