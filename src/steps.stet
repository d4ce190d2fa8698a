// The history of what stations were asked to do, and what they reported.
import ./units { Amount, Name, Weight }

pub type StepKey = (Name, Int)  // the batch, and then the step's number, which counts from 1

pub type Instruction = pour(material: Name, amount: Amount) | weigh

pub data Step {
  station: Name,
  instruction: Instruction,
  given_at: Moment,
  precision: Amount? = none,  // the station's at that time, unless it was before these were kept
  reported: Weight? = none,
}

// A station can change scales in mid-step, and its weight may have come from either.
pub fn Step.coarser_precision(self, at_report: Amount) -> Amount {
  max(@precision else at_report, at_report)
}

pub fn Step.line(self) -> Text {
  instruction = match @instruction {
    :pour(material, amount) => "pour {material} {amount}"
    :weigh => "weigh"
  }

  outcome = if @reported is some(weight) { "reported {weight}" } else { "unreported" }
  "{@given_at} {@station} {instruction} {outcome}"
}

// The latest of a step's reports that was stale, or in conflict with the one that was accepted.
pub data RefusedReport { weight: Weight }
