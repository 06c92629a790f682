// Writes measurements and their error margins to justified precision.

pub module

import ./src/measurement
import ./src/number

must only panic explicitly

pub type Number = number.Number
pub type MaxDigits = number.MaxDigits
pub type Problem = number.Problem

pub type Measurement = measurement.Measurement
