// Writes measurements and their error margins to justified precision.

pub module

import ./src/column
import ./src/measurement
import ./src/number
import ./src/policy
import ./src/problem
import ./src/rounded
import ./src/style

must only panic explicitly

pub type Number = number.Number
pub type Place = number.Place
pub type MaxDigits = problem.MaxDigits
pub type Problem = problem.Problem

pub type Part = measurement.Part
pub type PartsProblem = measurement.PartsProblem
pub type Measurement = measurement.Measurement
pub type Rounded = rounded.Rounded
pub type RoundedPart = rounded.RoundedPart
pub type Column = column.Column

pub type Policy = policy.Policy
pub type Digits = policy.Digits
pub type DigitCount = policy.DigitCount
pub type Ties = policy.Ties

pub type Style = style.Style
pub type Notation = style.Notation
pub type Exponent = style.Exponent
pub type Symbols = style.Symbols
