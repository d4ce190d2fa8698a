import ./units { Name, Weight }

// Why a request was rejected. A rejected request changes nothing, except that a report that gets
// `stale` or `conflict` is shown in its batch's record.
pub type Rejection =
  | unknown  // There's no such command.
  | args  // It has the wrong number of arguments.
  | bad(Text)  // The argument of this kind is malformed or out of range.
  | missing(Name)  // Nothing has this name.
  | exists(Name)  // Something else already has this name.
  | full(Text)  // There would be too many of these.
  | unregistered  // Only a station may send this, and the connection doesn't speak for one.
  | overflow  // The formula, or what the batch's bottle has to hold, weighs more than the limit.
  | unpourable(Name, Weight)  // Stations that are precise enough don't have this in stock.
  | solvent(Int)  // The swaps that a formula needs take this many more mg of solvent than it has.
  | step  // This station wasn't given such a step.
  | stale  // The batch is no longer waiting for that step.
  | coarse  // The station has changed to a scale that's too coarse for that step.
  | conflict(Weight)  // The step was already acknowledged, with this other weight.
  | ended  // The batch has already passed or failed.

// Returns the reply that the client gets.
pub fn Rejection.reply(self) -> Text {
  match self {
    :unknown => "ERR unknown"
    :args => "ERR args"
    :bad(kind) => "ERR bad {kind}"
    :missing(name) => "ERR missing {name}"
    :exists(name) => "ERR exists {name}"
    :full(kind) => "ERR full {kind}"
    :unregistered => "ERR unregistered"
    :overflow => "ERR overflow"
    :unpourable(material, weight) => "ERR unpourable {material} {weight}"
    :solvent(shortfall) => "ERR solvent {shortfall}"
    :ended => "ERR ended"
    :step => "ERR step"
    :stale => "ERR stale"
    :coarse => "ERR coarse"
    :conflict(weight) => "ERR conflict {weight}"
  }
}
