// Says whose approval of a purchase request still counts, and who has to act now. This is all that
// other projects see of the library.
pub module

import ./src/absences
import ./src/calendar
import ./src/chain
import ./src/company as companies
import ./src/desks
import ./src/history as histories
import ./src/request
import ./src/steps

// Replays a request's history, and reports where it stands at that time.
pub fn replay(company: Frozen<Company>, history: History, as_of: Moment) -> Report
    fails HistoryError {
  claim same as histories.replay

  histories.replay(company, history, as_of)
}

// The company.
pub type Company = companies.Company
pub type Policy = companies.Policy
pub type PolicyError = companies.PolicyError
pub type Person = companies.Person
pub type PersonId = companies.PersonId
pub type Category = companies.Category
pub type Money = companies.Money
pub type Limit = companies.Limit
pub type Hours = companies.Hours
pub type Calendar = calendar.Calendar
pub type CalendarError = calendar.CalendarError

// A request, and what people do to it.
pub type Request = request.Request
pub type History = histories.History
pub type HistoryError = histories.HistoryError
pub type Event = histories.Event
pub type Action = request.Action
pub type Purchase = steps.Purchase
pub type Amount = steps.Amount
pub type Amendment = request.Amendment
pub type Decision = request.Decision
pub type Absence = absences.Absence
pub type Refusal = request.Refusal

// Where it stands.
pub type Report = histories.Report
pub type Status = request.Status
pub type Step = steps.Step
pub type Progress = desks.Progress
pub type StepState = desks.StepState
pub type Waiting = desks.Waiting
pub type Desk = desks.Desk
pub type Arrival = desks.Arrival
pub type Signer = chain.Signer
pub type Signature = chain.Signature
pub type Cancellation = chain.Cancellation
pub type CancelReason = chain.CancelReason
pub type Rejection = request.Rejection
pub type OpenAction = request.OpenAction
pub type Verb = request.Verb
pub type RefusedEvent = histories.RefusedEvent
