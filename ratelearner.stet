// Infers a remote service's unpublished quota and window from the calls that it accepts and
// refuses, and paces calls just under the limits that still fit.

pub module

must only panic explicitly

import ./src/candidate
import ./src/ledger
import ./src/window

pub type Quota = candidate.Quota

pub type Length = window.Length

pub type Window = window.Window
pub type Kind = window.Kind
pub type Cost = ledger.Cost
pub type Candidate = candidate.Candidate
