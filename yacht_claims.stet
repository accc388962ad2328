// Divides the sale proceeds of yachts among the claims against them. This is all that other
// projects can use, and the modules in src/ do the work.
pub module

import json
import ./src/circles
import ./src/estate
import ./src/report
import ./src/settlement

// What the administrator supplies.
pub type Estate = estate.Estate
pub type Class = estate.Class
pub type Order = estate.Order
pub type Boat = estate.Boat
pub type Claim = estate.Claim
pub type Agreement = estate.Agreement
pub type PoolRule = estate.PoolRule
pub type Amount = estate.Amount
pub type Money = estate.Money
pub type Name = estate.Name
pub type BoatNames = estate.BoatNames

// What comes of it.
pub type Settlement = settlement.Settlement
pub type BoatAccount = settlement.BoatAccount
pub type ClaimAccount = settlement.ClaimAccount
pub type Payout = settlement.Payout
pub type Transfer = settlement.Transfer
pub type Circle = circles.Circle
pub type Link = circles.Link
pub type Reason = circles.Reason
pub type Member = circles.Member
pub type Pool = settlement.Pool
pub type PoolCost = settlement.PoolCost
pub type Dividend = settlement.Dividend
pub type PoolTransfer = settlement.PoolTransfer
pub type PoolCircle = settlement.PoolCircle
pub type Problem = estate.Problem

// Reads an estate from JSON, and refuses any unknown field.
pub fn read_estate(source: [u8]) -> Estate fails json.Error { estate.read_estate(source) }

// Divides the price of every boat and any pool, or fails with the first mistake that it finds in
// the estate.
pub fn settle(given: Estate) -> Settlement fails Problem { settlement.settle(given) }

// Writes a settlement for people to read.
pub fn text_report(settled: Settlement) -> Text { report.text_report(settled) }
