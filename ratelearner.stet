// Infers a remote service's unpublished quota and window from the calls that it accepts and
// refuses, and paces calls just under the limits that still fit.

pub module

must only panic explicitly

import ./src/ledger
import ./src/window

pub type Length = window.Length

pub type Window = window.Window
pub type Kind = window.Kind
pub type Cost = ledger.Cost
