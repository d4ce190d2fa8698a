// The history of what stations were asked to do, and what they reported.
import ./units { Amount, Name, Weight }

pub type StepKey = (Name, Int)  // the batch, and then the step's number, which counts from 1

pub type Instruction = pour(material: Name, amount: Amount) | weigh

pub data Step {
  station: Name,
  instruction: Instruction,
  given_at: Moment,
  reported: Weight? = none,
}

pub fn Step.line(self) -> Text {
  instruction = match @instruction {
    :pour(material, amount) => "pour {material} {amount}"
    :weigh => "weigh"
  }

  outcome = if @reported is some(weight) { "reported {weight}" } else { "unreported" }
  "{@given_at} {@station} {instruction} {outcome}"
}
