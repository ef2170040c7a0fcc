// The library, as other projects see it. The code is in src/, and demo/ages.stet shows its use.
pub module

import json
import ./src/conditions
import ./src/faults
import ./src/labels as books
import ./src/records
import ./src/refusal
import ./src/report
import ./src/trail

// Reads the records from JSON.
pub fn parse(source: [u8]) -> Records fails json.Error { records.parse(source) }

// Replays the records, and reviews their bottlings.
pub type Books = books.Books

// Words a review as the command does.
pub fn report_text(review: Review) -> Text { report.text(review) }

// The records.
pub type Records = records.Records
pub type ContainerType = records.ContainerType
pub type Tolerance = records.Tolerance
pub type Percent = records.Percent
pub type Distillery = records.Distillery
pub type Movement = records.Movement
pub type Fill = records.Fill
pub type Transfer = records.Transfer
pub type Blend = records.Blend
pub type Bottling = records.Bottling
pub type Regauge = records.Regauge
pub type Draw = records.Draw
pub type Draws = records.Draws
pub type Amount = records.Amount
pub type Contents = records.Contents
pub type Litres = trail.Litres
pub type Spirit = trail.Spirit
pub type Label = records.Label

// What a claim means.
pub type Definition = records.Definition
pub type Condition = conditions.Condition
pub type OriginRule = conditions.OriginRule
pub type FinishRule = conditions.FinishRule
pub type Years = conditions.Years
pub type Days = conditions.Days
pub type Names = conditions.Names

// Why records can't be meant.
pub type Mistake = records.Mistake
pub type Place = records.Place
pub type Problem = records.Problem

// What a review says.
pub type Review = books.Review
pub type Verdict = books.Verdict
pub type Claim = books.Claim
pub type Offer = books.Offer
pub type Refusal = books.Refusal
pub type Culprit = refusal.Culprit
pub type BlamedFill = refusal.BlamedFill
pub type Reason = faults.Reason
pub type DatedGap = trail.DatedGap
pub type Gap = trail.Gap
pub type Gain = trail.Gain
pub type Origin = trail.Origin
